// Rewrites phonetic transcriptions as respellings that anyone can read, such as fuh-NET-ik.

pub module

part core/promises, proofs/respell

import unicode
import ./core/entries { Variant }
import ./core/inventory { Inventory }
import ./core/misleading { Offer }
import ./core/pairs
import ./core/phones { Phone }
import ./core/positions { Place }
import ./core/scheme
import ./core/syllables { Span }
import ./core/transcription

pub type Scheme = scheme.Scheme
pub type Sound = scheme.Sound
pub type VowelPair = scheme.VowelPair
pub type CodaPair = scheme.CodaPair
pub type SyllabicForm = scheme.SyllabicForm
pub type StandIn = scheme.StandIn
pub type HouseSpelling = scheme.HouseSpelling
pub type Kind = phones.Kind
pub type Stress = phones.Stress
pub type Spelling = positions.Spelling
pub type Position = positions.Position
pub type Misleading = misleading.Misleading
pub type Anchor = misleading.Anchor

pub type ParseError = scheme.ParseError
pub type LineProblem = scheme.LineProblem
pub type SchemeError = inventory.SchemeError
pub type TranscriptionError = transcription.TranscriptionError
pub type EntryError = entries.EntryError
pub type UnknownSymbol = transcription.UnknownSymbol

pub type Respeller { inventory: Inventory }

pub data Respelling { text: Text, key: List<SpelledSound>, words: List<List<Syllable>> }

// The text is the readings' texts joined by " or ", and the key covers them all.
pub data Entry { text: Text, key: List<SpelledSound>, readings: List<Respelling> }

pub data Syllable {
  sounds: List<SpelledSound>,
  stress: Stress,
  // The listed sequences that are still in it, because the table has no better spelling.
  misleading: List<Misleading>,
}

// The symbol is the first that the table gives for the sound, and the letters are in lower case.
pub data SpelledSound { symbol: Text, kind: Kind, letters: Text, example: Text }

const english_text: Str = embed "schemes/english.txt"

// A scheme for English, to use as it is or to add to.
pub fn english() -> Scheme {
  Scheme.parse(english_text) catch _ { panic("the package's own scheme is well formed") }
}

// Checks a scheme. Make one Respeller, and use it for any number of transcriptions.
pub fn Respeller.new(rules: Scheme) -> Respeller fails SchemeError {
  // The tables that the claims below speak of are the scheme's.
  claim if succeeds { result.inventory.follows(rules) }

  Respeller { inventory: Inventory(rules) }
}

// Respells one or more words. Slashes or square brackets may go around the whole text.
pub fn Respeller.respell(self, text: Str) -> Respelling fails TranscriptionError {
  spec found = transcription.tokens_of(text, @inventory.symbols)
  spec tokens = @inventory.syllabics.mark(found)
  spec written = transcription.words_in(tokens)

  // An unknown symbol is reported, and a well-formed transcription is never refused.
  claim if found.any(token => token.meaning is none) { fails :unknown_symbols(_) }
  claim succeeds == transcription.is_well_formed(tokens)

  // The two exceptions are counts, of bytes and of misleading sequences, which would have to pass
  // 2^56.
  claim never panics except [transcription.offset_after, misleading.faults_after]

  // Each word is the respelling of the one that was written in its place, with its pairs joined.
  claim if succeeds {
    result.words.size == written.size and every at, word in result.words {
      @respells(word, @inventory.pairs.joined(transcription.phones_in(written[at]), 0))
    }
  }

  // Taken together, the words have every sound that was written, once and in order. A pair
  // that's joined counts as both of its sounds.
  claim if succeeds {
    @has_each_sound(
      result.words.flat_map(word => sounds_of(word)),
      transcription.indexes_in(tokens),
    )
  }

  // Whatever marks were written, no syllable is one that a reader would stumble on.
  claim if succeeds {
    every word in result.words { @is_well_divided(word) }
  }

  // The text and the key are those of the words.
  claim if succeeds { result.text == text_of(result.words) }
  claim if succeeds {
    is_key_for(result.key, result.words.flat_map(word => sounds_of(word)))
  }

  unpaired = transcription.read_words(text, @inventory.symbols, @inventory.syllabics)
  phones = unpaired.map(word => @inventory.pairs.join(word))
  prove every word in phones {
    every phone in word { @inventory.has_sound(phone.sound, phone.kind) }
  }

  words = phones.map(word => @spell_word(word))
  proof words_keep_their_sounds(self, words, phones)
  proof pairs_keep_their_sounds(@inventory.pairs, phones, unpaired)
  hyphenated = words.map(word => word.map(syllable => syllable.text()).join("-"))
  Respelling { text: hyphenated.join(" "), key: key_for(sounds_in(words)), words }
}

// Respells an entry as a dictionary prints it, such as "/ˈiːðə(r)/, /ˈaɪðə(r)/".
pub fn Respeller.respell_entry(self, text: Str) -> Entry fails EntryError {
  // It's accepted just when it can be written out, and each variant's full reading is accepted.
  claim succeeds
    == (entries.variants_of(text, @inventory) returns variants
      and every variant in variants { @respell(variant.full) returns _ })

  // The readings are those of the plain transcriptions, in order, with the first of each text kept.
  claim if succeeds {
    entries.variants_of(text, @inventory) returns variants
      and result.readings == @shown_for(variants)
  }

  // Whatever is left out, every full reading's text is shown, and no text is shown twice.
  claim if succeeds and entries.variants_of(text, @inventory) returns variants {
    @has_full_readings(result.readings, variants)
  }

  claim if succeeds { result.readings.all_distinct(reading => reading.text) }

  // The text and the key are those of the readings shown.
  claim if succeeds { shows_its_readings(result) }

  entry_of(@shown_readings(entries.variants_of(text, @inventory)))
}

fn entry_of(take readings: List<Respelling>) -> Entry {
  claim result.readings == old readings and shows_its_readings(result)

  Entry {
    text: readings.map(reading => reading.text).join(" or "),
    key: key_for(sounds_in(readings.flat_map(reading => reading.words))),
    readings,
  }
}

fn Respeller.shown_readings(self, variants: [Variant]) -> List<Respelling> {
  claim succeeds == every variant in variants { @respell(variant.full) returns _ }
  claim if succeeds { result == @shown_for(variants) }
  claim if succeeds { @has_full_readings(result, variants) }

  var readings = List<Respelling>()
  for at, variant in variants {
    invariant readings == variants[..at].flat_map(earlier => @readings_in(earlier))
    invariant @has_full_readings(readings, variants[..at])

    readings.append(@readings_of(variant))
  }

  without_repeats(readings)
}

// Returns the full reading, and then any short one that isn't refused.
fn Respeller.readings_of(self, variant: Variant) -> List<Respelling> {
  claim succeeds == (@respell(variant.full) returns _)
  claim if succeeds { result == @readings_in(variant) }

  full = @respell(variant.full) catch reason {
    if reason is :empty { fail EntryError.empty_variant(variant.offset) }
    fail EntryError.refused_variant(variant.offset, reason)
  }

  shortened = variant.short else return [full]
  short = @respell(shortened) catch _ { return [full] }
  [full, short]
}

// Keeps the first reading with each text.
fn without_repeats(take readings: List<Respelling>) -> List<Respelling> {
  claim result == first_of_each_text(old readings)

  var kept = List<Respelling>(), shown = Set<Text>()
  for reading in take readings {
    invariant every text: Text { shown.has(text) == kept.any(earlier => earlier.text == text) }

    if shown.has(reading.text) { continue }
    shown.add(reading.text)
    kept.push(reading)
  }

  kept
}

// Returns one key for a whole directory or glossary, sorted by spelling. For entries, pass all of
// their readings.
pub fn combined_key(respellings: [Respelling]) -> List<SpelledSound> {
  // It has every line of every key once, and nothing else.
  claim every respelling in respellings {
    every line in respelling.key { result.has(line) }
  }

  claim every line in result { respellings.any(respelling => respelling.key.has(line)) }
  claim result.all_distinct(line => line)

  // Sounds that share a spelling are in order of their symbols.
  claim every at in 1..result.size { is_in_key_order(result[at - 1], result[at]) }

  var lines = Set<SpelledSound>()
  for respelling in respellings { lines.extend(respelling.key) }
  lines.keys().sorted_by(line => (line.letters[..], line.symbol[..]))
}

fn sounds_in(words: [List<Syllable>]) -> List<SpelledSound> {
  claim result == words.flat_map(word => sounds_of(word))

  words.flat_map(word => word.flat_map(syllable => syllable.sounds))
}

// Lists each spelling of each sound once, in order of first use.
fn key_for(sounds: [SpelledSound]) -> List<SpelledSound> {
  claim is_key_for(result, sounds)

  Set.of(sounds).keys()
}

fn Respeller.spell_word(self, word: [Phone]) -> List<Syllable> {
  proved require word.any(phone => phone.kind != :consonant)
  proved require every phone in word { @inventory.has_sound(phone.sound, phone.kind) }
  claim never panics except [misleading.faults_after]
  claim @respells(result, word)
  claim @is_well_divided(result)

  spans = syllables.divide(word, @inventory.onsets)
  var spelled = List<Syllable>()
  for at, span in spans {
    invariant @spells_each(sounds_of(spelled), word[..if at == 0 { 0 } else { spans[at - 1].end }])
    invariant spelled.size == at
    invariant every i in 0..at {
      @fills(spelled[i], word, spans[i]) and start_of(spelled, i) == spans[i].start
    }

    invariant every i in 0..at {
      @is_well_spelled(spelled[i], word[spans[i].start..spans[i].end], i == 0, i == spans.size - 1)
    }

    spelled.push(@spell_syllable(word, span))
  }

  prove every i in 1..spelled.size { @may_follow(spelled[i], spelled[i - 1]) } by {
    boundary_does_no_harm(self, word, spelled[i - 1], spans[i - 1], spelled[i], spans[i])
  }

  spelled
}

fn Respeller.spell_syllable(self, word: [Phone], span: Span) -> Syllable {
  proved require syllables.has_one_nucleus(word, span)
  proved require every phone in word { @inventory.has_sound(phone.sound, phone.kind) }
  claim never panics except [misleading.faults_after]
  claim @fills(result, word, span)
  claim @is_well_spelled(result, word[span.start..span.end], span.start == 0, span.end == word.size)

  own = word[span.start..span.end]
  offers = List.filled_by(own.size, at => @offer_for(word, span, span.start + at))
  chosen = @inventory.avoider.choose(offers)
  syllable = Syllable {
    sounds: List.filled_by(own.size, at => @spelled_sound(own[at], chosen[at])),
    stress: word[span.nucleus].stress,
    misleading: @inventory.avoider.found_in(chosen.join("")),
  }

  spec is_first = span.start == 0
  spec is_last = span.end == word.size
  prove @fills(syllable, word, span)
  prove syllable.sounds.map(sound => sound.letters) == chosen
  prove chosen.join("") == misleading.letters_of(chosen) by { join_gives_letters(chosen) }
  prove every at in 0..own.size {
    place_of(syllable, at, is_first, is_last) == positions.place_in(word, span, span.start + at)
  }

  prove misleading.house_of(offers) == own.map(phone => @house_spelling(phone))
  prove every other: List<Text> {
    @may_spell(other, syllable, own, is_first, is_last) == misleading.is_choice(other, offers)
  }

  syllable
}

// The table's spellings stay on offer after a house spelling, to avoid a misleading sequence.
fn Respeller.offer_for(self, word: [Phone], span: Span, at: Size) -> Offer {
  proved require span.start <= at < span.end <= word.size

  sound = word[at].sound
  spellings = positions.offered(@inventory.sounds[sound].spellings, word, span, at)
  house = @inventory.house_spellings.get(sound) else return Offer { spellings }
  Offer { spellings: [house] + spellings, house }
}

fn Respeller.spelled_sound(self, phone: Phone, letters: Str) -> SpelledSound {
  sound = @inventory.sounds[phone.sound]
  SpelledSound { symbol: sound.symbols[0], kind: phone.kind, letters, example: sound.example }
}

pub Syllable is Shown {
  fn text(self) -> Text {
    claim result == if @stress == :primary { unicode.upper(@letters()) } else { @letters() }

    if @stress == :primary { unicode.upper(@letters()) } else { @letters() }
  }
}

fn Syllable.letters(self) -> Text {
  claim result == @sounds.flat_map(sound => sound.letters.bytes)

  @sounds.map(sound => sound.letters).join("")
}

// A line of the key, such as "uh: a in about".
pub SpelledSound is Shown {
  fn text(self) -> Text { "{@letters}: {@example}" }
}
