// Rewrites phonetic transcriptions as respellings that anyone can read, such as fuh-NET-ik.
//
// This file has just the public types and calls. Their helpers are in respell/, and the steps that
// those use are in core/.

pub module

part respell/words, respell/syllables, respell/keys, respell/readings, proofs/respell

import unicode
import ./core/entries { Variant }
import ./core/inventory { Inventory }
import ./core/misleading { Offer }
import ./core/pairs
import ./core/phones { Phone }
import ./core/positions { Place }
import ./core/scheme
import ./core/syllables { Span }
import ./core/symbols
import ./core/transcription
import ./core/unknown

pub type Scheme = scheme.Scheme
pub type Sound = scheme.Sound
pub type VowelPair = scheme.VowelPair
pub type CodaPair = scheme.CodaPair
pub type SyllabicForm = scheme.SyllabicForm
pub type StandIn = scheme.StandIn
pub type HouseSpelling = scheme.HouseSpelling
pub type Kind = phones.Kind
pub type Stress = phones.Stress
pub type Spelling = positions.Spelling
pub type Position = positions.Position
pub type Misleading = misleading.Misleading
pub type Anchor = misleading.Anchor

pub type ParseError = scheme.ParseError
pub type LineProblem = scheme.LineProblem
pub type SchemeError = inventory.SchemeError
pub type TranscriptionError = transcription.TranscriptionError
pub type EntryError = entries.EntryError
pub type UnknownSymbol = unknown.UnknownSymbol

pub type Respeller { inventory: Inventory }

pub data Respelling { text: Text, key: List<SpelledSound>, words: List<List<Syllable>> }

// The text is the readings' texts joined by " or ", and the key covers them all.
pub data Entry { text: Text, key: List<SpelledSound>, readings: List<Respelling> }

pub data Syllable {
  sounds: List<SpelledSound>,
  stress: Stress,
  // The listed sequences that are still in it, because the table has no better spelling.
  misleading: List<Misleading>,
}

// The symbol is the first that the table gives for the sound, and the letters are in lower case.
pub data SpelledSound { symbol: Text, kind: Kind, letters: Text, example: Text }

const english_text: Str = embed "schemes/english.txt"

// A scheme for English, to use as it is or to add to.
pub fn english() -> Scheme {
  Scheme.parse(english_text) catch _ { panic("the package's own scheme is well formed") }
}

// Checks a scheme. Make one Respeller, and use it for any number of transcriptions.
pub fn Respeller.new(rules: Scheme) -> Respeller fails SchemeError {
  // The tables that the claims below speak of are the scheme's.
  claim if succeeds { result.inventory.follows(rules) }

  Respeller { inventory: Inventory(rules) }
}

// Respells one or more words. Slashes or square brackets may go around the whole text.
pub fn Respeller.respell(self, text: Str) -> Respelling fails TranscriptionError {
  spec found = transcription.tokens_of(text, @inventory.symbols)
  spec tokens = @inventory.syllabics.mark(found)
  spec written = transcription.words_in(tokens)

  // An unknown symbol is reported, and a well-formed transcription is never refused.
  claim if found.any(token => token.meaning is none) { fails :unknown_symbols(_) }
  claim succeeds == transcription.is_well_formed(tokens)

  // The two exceptions are counts, of bytes and of misleading sequences, which would have to pass
  // 2^56.
  claim never panics except [symbols.offset_after, misleading.faults_after]

  // Each word is the respelling of the one that was written in its place, with its pairs joined.
  claim if succeeds {
    result.words.size == written.size and every at, word in result.words {
      @respells(word, @inventory.pairs.joined(transcription.phones_in(written[at]), 0))
    }
  }

  // Taken together, the words have every sound that was written, once and in order. A pair
  // that's joined counts as both of its sounds.
  claim if succeeds {
    @has_each_sound(
      result.words.flat_map(word => sounds_of(word)),
      transcription.indexes_in(tokens),
    )
  }

  // Whatever marks were written, no syllable is one that a reader would stumble on.
  claim if succeeds {
    every word in result.words { @is_well_divided(word) }
  }

  // The text and the key are those of the words.
  claim if succeeds { result.text == text_of(result.words) }
  claim if succeeds {
    is_key_for(result.key, result.words.flat_map(word => sounds_of(word)))
  }

  unpaired = transcription.read_words(text, @inventory.symbols, @inventory.syllabics)
  phones = unpaired.map(word => @inventory.pairs.join(word))
  prove every word in phones {
    every phone in word { @inventory.has_sound(phone.sound, phone.kind) }
  }

  words = phones.map(word => @spell_word(word))
  proof words_keep_their_sounds(self, words, phones)
  proof pairs_keep_their_sounds(@inventory.pairs, phones, unpaired)
  hyphenated = words.map(word => word.map(syllable => syllable.text()).join("-"))
  Respelling { text: hyphenated.join(" "), key: key_for(sounds_in(words)), words }
}

// Respells an entry as a dictionary prints it, such as "/ˈiːðə(r)/, /ˈaɪðə(r)/".
pub fn Respeller.respell_entry(self, text: Str) -> Entry fails EntryError {
  // It's accepted just when it can be written out, and each variant's full reading is accepted.
  claim succeeds
    == (entries.variants_of(text, @inventory) returns variants
      and every variant in variants { @respell(variant.full) returns _ })

  // The readings are those of the plain transcriptions, in order, with the first of each text kept.
  claim if succeeds {
    entries.variants_of(text, @inventory) returns variants
      and result.readings == @shown_for(variants)
  }

  // Whatever is left out, every full reading's text is shown, and no text is shown twice.
  claim if succeeds and entries.variants_of(text, @inventory) returns variants {
    @has_full_readings(result.readings, variants)
  }

  claim if succeeds { result.readings.all_distinct(reading => reading.text) }

  // The text and the key are those of the readings shown.
  claim if succeeds { shows_its_readings(result) }

  entry_of(@shown_readings(entries.variants_of(text, @inventory)))
}

// Returns one key for a whole directory or glossary, sorted by spelling. For entries, pass all of
// their readings.
pub fn combined_key(respellings: [Respelling]) -> List<SpelledSound> {
  // It has every line of every key once, and nothing else.
  claim every respelling in respellings {
    every line in respelling.key { result.has(line) }
  }

  claim every line in result { respellings.any(respelling => respelling.key.has(line)) }
  claim result.all_distinct(line => line)

  // Sounds that share a spelling are in order of their symbols.
  claim every at in 1..result.size { is_in_key_order(result[at - 1], result[at]) }

  var lines = Set<SpelledSound>()
  for respelling in respellings { lines.extend(respelling.key) }
  lines.keys().sorted_by(line => (line.letters[..], line.symbol[..]))
}

pub Syllable is Shown {
  fn text(self) -> Text {
    claim result == if @stress == :primary { unicode.upper(@letters()) } else { @letters() }

    if @stress == :primary { unicode.upper(@letters()) } else { @letters() }
  }
}

// A line of the key, such as "uh: a in about".
pub SpelledSound is Shown {
  fn text(self) -> Text { "{@letters}: {@example}" }
}
