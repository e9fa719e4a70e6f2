// Reads a phonetic transcription as words of phones.

import ./phones { Phone, Stress }
import ./symbols { Symbols, Token, glyph_keys, glyphs }

// The offset counts bytes from the start of the transcription.
pub data UnknownSymbol { symbol: Text, offset: Size }

// A case with a Text holds the word that's at fault, as it was written.
pub type TranscriptionError =
  | unknown_symbols(List<UnknownSymbol>)
  | no_vowel(Text)
  | stray_stress(Text)
  | empty

pub UnknownSymbol is Shown {
  fn text(self) -> Text {
    // The code points tell look-alikes apart, such as g and ɡ, and reveal invisible characters.
    codes = @symbol.char_list().map(char => "U+{Int(char).hex(4).upper_ascii()}")
    "“{@symbol}” ({codes.join(" ")})"
  }
}

pub TranscriptionError is Shown {
  fn text(self) -> Text {
    match self {
      :unknown_symbols(found) => "not in the table: {found.map(each => each.text()).join(", ")}"
      :no_vowel(word) => "a syllable of “{word}” has no vowel or syllabic consonant"
      :stray_stress(word) => "a stress mark in “{word}” has no syllable of its own"
      :empty => "the transcription is empty"
    }
  }
}

pub fn read_words(transcription: Str, symbols: Symbols) -> List<List<Phone>> {
  written = glyphs(transcription)
  words_of(symbols.scan(without_brackets(glyph_keys(written))), written)
}

// Turns the slashes or square brackets around a whole transcription into spaces.
fn without_brackets(take keys: List<Text>) -> List<Text> {
  first = keys.find_where(key => key != " ") else return keys
  last = keys.find_last_where(key => key != " ") else return keys
  if first < last and keys[first] + keys[last] is "//" | "[]" {
    keys[first] = " "
    keys[last] = " "
  }

  keys
}

fn words_of(tokens: [Token], written: [Text]) -> List<List<Phone>> {
  claim if tokens.any(token => token.meaning is none) { fails }
  claim if succeeds {
    result.flat_map(word => sounds_of(word)) == sounds_in(tokens)
  }

  if tokens.any(token => token.meaning is none) {
    fail TranscriptionError.unknown_symbols(unknown_symbols(tokens, written))
  }

  var words = List<List<Phone>>(), start: Size = 0
  while start < tokens.size {
    invariant words.flat_map(word => sounds_of(word)) == sounds_in(tokens[..start])
    decreases tokens.size - start

    rest = tokens[start..]
    length = rest.find_where(token => token.meaning == :word_break) else rest.size
    if length == 0 {
      start += 1
    } else {
      words.push(word_of(rest[..length], written))
      start += length
    }
  }

  if words.is_empty() { fail TranscriptionError.empty }
  words
}

fn unknown_symbols(tokens: [Token], written: [Text]) -> List<UnknownSymbol> {
  claim result.size == tokens.count(token => token.meaning is none)

  var found = List<UnknownSymbol>(), offset: Size = 0
  for token in tokens {
    symbol = written[token.start..token.end].join("")
    if token.meaning is none { found.push(UnknownSymbol { symbol, offset }) }
    offset += symbol.size
  }

  found
}

fn word_of(tokens: [Token], written: [Text]) -> List<Phone> {
  claim if succeeds { sounds_of(result) == sounds_in(tokens) }

  if lacks_nucleus(tokens) { fail TranscriptionError.no_vowel(excerpt(tokens, written)) }
  if has_stray_stress(tokens) {
    fail TranscriptionError.stray_stress(excerpt(tokens, written))
  }

  var word = List<Phone>(), stress: Stress = :unstressed
  var follows_dot = false, follows_stress = false
  for at, token in tokens {
    invariant sounds_of(word) == sounds_in(tokens[..at])

    match token.meaning else panic("unknown symbols were refused before this") {
      :syllable_break | :word_break => follows_dot = true
      :stress(level) => {
        stress = level
        follows_stress = true
      }
      :sound(sound, kind) => {
        // Some sources put the stress mark on the vowel, as in "fənˈɛtɪk", so a mark there doesn't
        // show where the syllable begins.
        follows_break = follows_dot or (follows_stress and not kind.is_nucleus())
        own_stress = if kind.is_nucleus() { replace(edit stress, :unstressed) } else { :unstressed }
        word.push(Phone { sound, kind, stress: own_stress, follows_break })
        follows_dot = false
        follows_stress = false
      }
    }
  }

  word
}

// Whether the word has no nucleus, or has consonants between breaks with no nucleus among them.
// Joining those to a neighbor would lose a syllable that the writer meant.
fn lacks_nucleus(tokens: [Token]) -> Bool {
  parts = tokens.split_where(token => token.meaning == :syllable_break)
  not tokens.any(is_nucleus) or parts.any(part => part.any(is_sound) and not part.any(is_nucleus))
}

fn has_stray_stress(tokens: [Token]) -> Bool {
  parts = tokens.split_where(token => token.meaning is some(:stress(_)))
  parts[1..].any(part => not part.any(is_nucleus))
}

fn is_sound(token: Token) -> Bool { token.meaning is some(:sound(_, _)) }

fn is_nucleus(token: Token) -> Bool { token.meaning is some(:sound(_, kind)) and kind.is_nucleus() }

fn excerpt(tokens: [Token], written: [Text]) -> Text {
  written[tokens[0].start..tokens[tokens.size - 1].end].join("")
}

spec fn sounds_of(word: [Phone]) -> [Size] { word.map(phone => phone.sound) }

spec fn sounds_in(tokens: [Token]) -> [Size] {
  tokens.flat_map(token => if token.meaning is some(:sound(sound, _)) { [sound] } else { [] })
}
