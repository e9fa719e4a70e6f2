// Rewrites phonetic transcriptions as respellings that anyone can read, such as fuh-NET-ik.

pub module

import unicode
import ./core/inventory { Inventory }
import ./core/misleading
import ./core/phones { Phone }
import ./core/positions
import ./core/scheme
import ./core/syllables { Span }
import ./core/transcription

pub type Scheme = scheme.Scheme
pub type Sound = scheme.Sound
pub type Kind = phones.Kind
pub type Stress = phones.Stress
pub type Spelling = positions.Spelling
pub type Position = positions.Position
pub type Misleading = misleading.Misleading
pub type Anchor = misleading.Anchor

pub type ParseError = scheme.ParseError
pub type LineProblem = scheme.LineProblem
pub type SchemeError = inventory.SchemeError
pub type TranscriptionError = transcription.TranscriptionError
pub type UnknownSymbol = transcription.UnknownSymbol

pub type Respeller { inventory: Inventory }

pub data Respelling { text: Text, key: List<SpelledSound>, words: List<List<Syllable>> }

pub data Syllable {
  sounds: List<SpelledSound>,
  stress: Stress,
  // The listed sequences that are still in it, because the table has no better spelling.
  misleading: List<Misleading>,
}

// The symbol is the first that the table gives for the sound, and the letters are in lower case.
pub data SpelledSound { symbol: Text, kind: Kind, letters: Text, example: Text }

const english_text: Str = embed "schemes/english.txt"

// A scheme for English, to use as it is or to add to.
pub fn english() -> Scheme {
  Scheme.parse(english_text) catch _ { panic("the package's own scheme is well formed") }
}

// Checks a scheme. Make one Respeller, and use it for any number of transcriptions.
pub fn Respeller.new(rules: Scheme) -> Respeller fails SchemeError {
  Respeller { inventory: Inventory(rules) }
}

// Respells one or more words. Slashes or square brackets may go around the whole text.
pub fn Respeller.respell(self, text: Str) -> Respelling fails TranscriptionError {
  words = transcription.read_words(text, @inventory.symbols).map(word => @spell_word(word))
  hyphenated = words.map(word => word.map(syllable => syllable.text()).join("-"))
  sounds = words.flat_map(word => word.flat_map(syllable => syllable.sounds))
  Respelling { text: hyphenated.join(" "), key: key_for(sounds), words }
}

// Returns one key for a whole directory or glossary, sorted by spelling.
pub fn combined_key(respellings: [Respelling]) -> List<SpelledSound> {
  // It has every line of every key once, and nothing else.
  claim every respelling in respellings {
    every entry in respelling.key { result.has(entry) }
  }

  claim every entry in result { respellings.any(respelling => respelling.key.has(entry)) }
  claim result.all_distinct(entry => entry)

  // Sounds that share a spelling are in order of their symbols.
  claim every at in 1..result.size { is_in_key_order(result[at - 1], result[at]) }

  var entries = Set<SpelledSound>()
  for respelling in respellings { entries.extend(respelling.key) }
  entries.keys().sorted_by(entry => (entry.letters[..], entry.symbol[..]))
}

// Lists each spelling of each sound once, in order of first use.
fn key_for(sounds: [SpelledSound]) -> List<SpelledSound> {
  claim is_key_for(result, sounds)

  Set.of(sounds).keys()
}

fn Respeller.spell_word(self, word: [Phone]) -> List<Syllable> {
  claim @spells_each(sounds_of(result), word)
  claim every syllable in result { has_one_nucleus(syllable) }

  spans = syllables.divide(word, @inventory.onsets)
  var spelled = List<Syllable>()
  for at, span in spans {
    invariant @spells_each(sounds_of(spelled), word[..if at == 0 { 0 } else { spans[at - 1].end }])

    spelled.push(@spell_syllable(word, span))
  }

  spelled
}

fn Respeller.spell_syllable(self, word: [Phone], span: Span) -> Syllable {
  proved require syllables.has_one_nucleus(word, span)
  claim result.stress == word[span.nucleus].stress
  claim @spells_each(result.sounds, word[span.start..span.end])
  claim has_one_nucleus(result)

  own = word[span.start..span.end]
  offers = List.filled_by(own.size, at => {
    positions.offered(@inventory.sounds[own[at].sound].spellings, word, span, span.start + at)
  })

  chosen = @inventory.avoider.choose(offers)
  Syllable {
    sounds: List.filled_by(own.size, at => @spelled_sound(own[at], chosen[at])),
    stress: word[span.nucleus].stress,
    misleading: @inventory.avoider.found_in(chosen.join("")),
  }
}

fn Respeller.spelled_sound(self, phone: Phone, letters: Str) -> SpelledSound {
  sound = @inventory.sounds[phone.sound]
  SpelledSound { symbol: sound.symbols[0], kind: phone.kind, letters, example: sound.example }
}

pub Syllable is Shown {
  fn text(self) -> Text {
    letters = @sounds.map(sound => sound.letters).join("")
    if @stress == :primary { unicode.upper(letters) } else { letters }
  }
}

// A line of the key, such as "uh: a in about".
pub SpelledSound is Shown {
  fn text(self) -> Text { "{@letters}: {@example}" }
}

// Whether this is the phone's sound, with one of the table's spellings for it.
spec fn Respeller.spells(self, spelled: SpelledSound, phone: Phone) -> Bool {
  sound = @inventory.sounds.get(phone.sound) else return false
  sound.symbols.first() == spelled.symbol
    and spelled.kind == phone.kind
    and any spelling in sound.spellings { spelling.letters == spelled.letters }
}

spec fn Respeller.spells_each(self, sounds: [SpelledSound], word: [Phone]) -> Bool {
  sounds.size == word.size and every at, sound in sounds { @spells(sound, word[at]) }
}

spec fn sounds_of(word: [Syllable]) -> [SpelledSound] { word.flat_map(syllable => syllable.sounds) }

spec fn has_one_nucleus(syllable: Syllable) -> Bool {
  syllable.sounds.count(sound => sound.kind != :consonant) == 1
}

// The key has each of these sounds once, in order of first use, and nothing else.
spec fn is_key_for(key: [SpelledSound], sounds: [SpelledSound]) -> Bool {
  (every sound in sounds { key.has(sound) })
    and (every entry in key { sounds.has(entry) })
    and every at in 1..key.size {
      (sounds.find(key[at - 1]) else 0) < (sounds.find(key[at]) else 0)
    }
}

spec fn is_in_key_order(first: SpelledSound, second: SpelledSound) -> Bool {
  first.letters < second.letters
    or (first.letters == second.letters and first.symbol <= second.symbol)
}
