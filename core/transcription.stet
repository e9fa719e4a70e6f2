// Reads a phonetic transcription as words of phones.

part proofs/transcription

import ./phones { Phone, Stress }
import ./syllabics { Syllabics }
import ./symbols {
  Meaning, Symbols, Token, covers, glyph_keys, glyphs, offsets_of, stands_for_nucleus,
}
import ./unknown { UnknownSymbol, not_in_table }

// A case with a Text holds the word that's at fault, as it was written.
pub type TranscriptionError =
  | unknown_symbols(List<UnknownSymbol>)
  | no_vowel(Text)
  | stray_stress(Text)
  | empty

pub TranscriptionError is Shown {
  fn text(self) -> Text {
    match self {
      :unknown_symbols(found) => not_in_table(found, with_offsets: false)
      :no_vowel(word) => "a syllable of “{word}” has no vowel or syllabic consonant"
      :stray_stress(word) => "a stress mark in “{word}” has no syllable of its own"
      :empty => "the transcription is empty"
    }
  }
}

pub fn read_words(transcription: Str, symbols: Symbols, syllabics: Syllabics) -> List<List<Phone>> {
  spec found = tokens_of(transcription, symbols)
  spec tokens = syllabics.mark(found)

  claim if found.any(token => token.meaning is none) { fails :unknown_symbols(_) }
  claim succeeds == is_well_formed(tokens)
  claim if succeeds { are_words_in(result, tokens) }
  claim if succeeds {
    result.flat_map(word => indexes_of(word)) == indexes_in(tokens)
  }

  // What's read can be spelled.
  claim never panics except [symbols.offset_after]
  claim if succeeds {
    every word in result { word.any(phone => phone.kind != :consonant) }
  }

  claim if succeeds {
    every word in result {
      every phone in word {
        (any keys: List<Text> { symbols.meaning_of(keys) == :sound(phone.sound, phone.kind) })
          or (phone.kind == :syllabic_consonant
            and any _, form in syllabics.forms { form == phone.sound })
      }
    }
  }

  written = glyphs(transcription)
  words_of(syllabics.mark(symbols.scan(without_brackets(glyph_keys(written), symbols))), written)
}

// What the search for symbols finds in a transcription. The claims about a respelling start here.
pub fn tokens_of(transcription: Str, symbols: Symbols) -> List<Token> {
  spec keys = glyph_keys(glyphs(transcription))

  // No glyph is left out, and one that the table lists on its own never gets another meaning.
  claim covers(result, keys.size)
  claim every token in result {
    if token.end == token.start + 1
        and symbols.meaning_of(keys[token.start..token.end]) is some(meaning) {
      token.meaning == meaning
    }
  }

  symbols.scan(without_brackets(glyph_keys(glyphs(transcription)), symbols))
}

// Turns the brackets around a whole transcription into spaces.
fn without_brackets(take keys: List<Text>, symbols: Symbols) -> List<Text> {
  claim result.size == (old keys).size
  claim every at, key in old keys {
    result[at] == key
      or (result[at] == " "
        and is_outer_bracket(old keys, at)
        and symbols.meaning_of([key]) is none)
  }

  if outer_brackets(keys, symbols) is some((first, last)) {
    keys[first] = " "
    keys[last] = " "
  }

  keys
}

// Finds the slashes or square brackets around all of these, unless the table gives either one a
// meaning.
pub fn outer_brackets(keys: [Text], symbols: Symbols) -> (Size, Size)? {
  first = try keys.find_where(key => key != " ")
  last = try keys.find_last_where(key => key != " ")
  are_brackets = first < last and (keys[first], keys[last]) is ("/", "/") | ("[", "]")
  if are_brackets and [first, last].all(at => symbols.meaning_of(keys[at..at + 1]) is none) {
    return (first, last)
  }

  none
}

fn words_of(tokens: [Token], written: [Text]) -> List<List<Phone>> {
  proved require are_in_order(tokens, written.size)
  claim never panics except [symbols.offset_after]
  claim if succeeds {
    every word in result { is_made_of(word, tokens) }
  }

  claim if tokens.any(token => token.meaning is none) { fails :unknown_symbols(_) }
  claim succeeds == is_well_formed(tokens)
  claim if succeeds { are_words_in(result, tokens) }
  claim if succeeds {
    result.flat_map(word => indexes_of(word)) == indexes_in(tokens)
  }

  if tokens.any(token => token.meaning is none) {
    fail TranscriptionError.unknown_symbols(unknown_symbols(tokens, written))
  }

  var words = List<List<Phone>>(), start: Size = 0
  while start < tokens.size {
    invariant words.flat_map(word => indexes_of(word)) == indexes_in(tokens[..start])
    invariant words.size <= words_in(tokens).size
      and words_in(tokens)[words.size..] == words_in(tokens[start..])
    invariant every at, word in words {
      is_valid_word(words_in(tokens)[at]) and word == phones_in(words_in(tokens)[at])
    }

    invariant every word in words { is_made_of(word, tokens) }
    decreases tokens.size - start

    rest = tokens[start..]
    length = rest.find_where(token => token.meaning == :word_break) else rest.size
    if length == 0 {
      start += 1
    } else {
      words.push(word_of(rest[..length], written))
      start += length
    }
  }

  if words.is_empty() { fail TranscriptionError.empty }
  words
}

fn unknown_symbols(tokens: [Token], written: [Text]) -> List<UnknownSymbol> {
  proved require are_in_order(tokens, written.size)
  claim result.size == tokens.count(token => token.meaning is none)

  offsets = offsets_of(written)
  tokens
    .filter(token => token.meaning is none)
    .map(token => UnknownSymbol { symbol: excerpt([token], written), offset: offsets[token.start] })
}

fn word_of(tokens: [Token], written: [Text]) -> List<Phone> {
  proved require tokens.size > 0 and are_in_order(tokens, written.size)
  proved require every token in tokens { token.meaning is not none }
  claim never panics
  claim if succeeds { is_made_of(result, tokens) }
  claim succeeds == is_valid_word(tokens)
  claim if succeeds { result == phones_in(tokens) }
  claim if succeeds { indexes_of(result) == indexes_in(tokens) }

  // No stress mark is lost, and none is made up.
  claim if succeeds { primaries_of(result) == primaries_in(tokens) }

  if lacks_nucleus(tokens) { fail TranscriptionError.no_vowel(excerpt(tokens, written)) }
  if has_stray_stress(tokens) {
    fail TranscriptionError.stray_stress(excerpt(tokens, written))
  }

  var word = List<Phone>(), stress: Stress = :unstressed
  var follows_dot = false, follows_stress = false
  for at, token in tokens {
    // The word has the phones so far, and the other variables hold the marks that are waiting.
    invariant word == phones_in(tokens[..at])
    invariant word.any(phone => phone.kind != :consonant)
      or not tokens[..at].any(stands_for_nucleus)
    invariant stress == stress_after(tokens[..at])
    invariant primaries_of(word) + (if stress == :primary { 1 } else { 0 })
      == primaries_in(tokens[..at])
    invariant stress == :unstressed or awaits_nucleus(tokens[at..])
    invariant follows_dot
      == marks_after(tokens[..at]).any(mark => mark is :syllable_break | :word_break)
    invariant follows_stress == marks_after(tokens[..at]).any(mark => mark is :stress(_))

    match token.meaning else panic("unknown symbols were refused before this") {
      :syllable_break | :word_break => follows_dot = true
      :stress(level) => {
        stress = level
        follows_stress = true
      }
      :sound(sound, kind) => {
        // Some sources put the stress mark on the vowel, as in "fənˈɛtɪk", so a mark there doesn't
        // show where the syllable begins.
        follows_break = follows_dot or (follows_stress and not kind.is_nucleus())
        own_stress = if kind.is_nucleus() { replace(edit stress, :unstressed) } else { :unstressed }
        word.push(Phone { sound, kind, stress: own_stress, follows_break })
        follows_dot = false
        follows_stress = false
      }
    }
  }

  if lacks_nucleus_between_breaks(word) {
    fail TranscriptionError.no_vowel(excerpt(tokens, written))
  }

  word
}

// Whether the word has no nucleus, or has a part between dots that is only consonants.
// Joining those to a neighbor would lose a syllable that the writer meant.
fn lacks_nucleus(tokens: [Token]) -> Bool {
  claim result == not has_nuclei(tokens)

  parts = tokens.split_where(token => token.meaning == :syllable_break)
  not tokens.any(is_nucleus) or parts.any(part => part.any(is_sound) and not part.any(is_nucleus))
}

// A stress mark before a consonant is a break too, so "ˈbʌt.nˌhoʊl" would lose a syllable as well.
fn lacks_nucleus_between_breaks(word: [Phone]) -> Bool {
  claim result == not has_nucleus_between_breaks(word)

  var is_waiting = false  // There has been a break since the last nucleus.
  for at, phone in word {
    invariant is_waiting == any first in 0..at {
      word[first].follows_break and every i in first..at { word[i].kind == :consonant }
    }

    if phone.follows_break and is_waiting { return true }
    is_waiting = (is_waiting or phone.follows_break) and not phone.kind.is_nucleus()
  }

  false
}

fn has_stray_stress(tokens: [Token]) -> Bool {
  claim result == not has_nucleus_for_each_stress(tokens)

  parts = tokens.split_where(token => token.meaning is some(:stress(_)))
  proof parts_between_stresses(tokens)
  parts[1..].any(part => not part.any(is_nucleus))
}

fn is_sound(token: Token) -> Bool { token.meaning is some(:sound(_, _)) }

fn is_nucleus(token: Token) -> Bool { token.meaning is some(:sound(_, kind)) and kind.is_nucleus() }

fn excerpt(tokens: [Token], written: [Text]) -> Text {
  written[tokens[0].start..tokens[tokens.size - 1].end].join("")
}

// These two give each sound's index in the table, in order.
pub spec fn indexes_of(word: [Phone]) -> [Size] { word.map(phone => phone.sound) }

pub spec fn indexes_in(tokens: [Token]) -> [Size] {
  tokens.flat_map(token => if token.meaning is some(:sound(sound, _)) { [sound] } else { [] })
}

spec fn primaries_of(word: [Phone]) -> Int { word.count(phone => phone.stress == :primary) }

spec fn primaries_in(tokens: [Token]) -> Int {
  tokens.count(token => token.meaning == :stress(:primary))
}

spec fn is_outer_bracket(keys: [Text], at: Int) -> Bool {
  0 <= at < keys.size
    and ((keys[at] is "/" | "[" and keys[..at].all(key => key == " "))
      or (keys[at] is "/" | "]" and keys[at + 1..].all(key => key == " ")))
}

// The runs of tokens between spaces.
pub spec fn words_in(tokens: [Token]) -> [[Token]] {
  decreases tokens.size

  if tokens.size == 0 { return [] }
  end = tokens.find_where(token => token.meaning == :word_break) else tokens.size
  if end == 0 { words_in(tokens[1..]) } else { [tokens[..end]] + words_in(tokens[end..]) }
}

pub spec fn are_words_in(words: [List<Phone>], tokens: [Token]) -> Bool {
  words.size == words_in(tokens).size
    and every at, word in words { word == phones_in(words_in(tokens)[at]) }
}

// A phone for each sound of a word, with what the marks before it say.
pub spec fn phones_in(tokens: [Token]) -> [Phone] {
  last = tokens.last() else return []
  before = tokens[..tokens.size - 1]
  some(:sound(sound, kind)) = last.meaning else return phones_in(before)

  stress = if kind == :consonant { Stress.unstressed } else { stress_after(before) }
  follows_break = marks_after(before).any(mark => mark is :syllable_break | :word_break)
    or (kind == :consonant and marks_after(before).any(mark => mark is :stress(_)))
  phones_in(before) + [Phone { sound, kind, stress, follows_break }]
}

// The last stress mark since the last nucleus.
spec fn stress_after(tokens: [Token]) -> Stress {
  last = tokens.last() else return :unstressed
  if last.meaning is some(:stress(level)) { return level }
  if stands_for_nucleus(last) { :unstressed } else { stress_after(tokens[..tokens.size - 1]) }
}

// The marks since the last sound.
spec fn marks_after(tokens: [Token]) -> [Meaning] {
  last = tokens.last() else return []
  meaning = last.meaning else return []
  if meaning is :sound(_, _) { [] } else { marks_after(tokens[..tokens.size - 1]) + [meaning] }
}

// Every symbol is known, and there are words, all of them valid.
pub spec fn is_well_formed(tokens: [Token]) -> Bool {
  tokens.all(token => token.meaning is not none)
    and words_in(tokens).size > 0
    and every word in words_in(tokens) { is_valid_word(word) }
}

spec fn is_valid_word(tokens: [Token]) -> Bool {
  has_nuclei(tokens)
    and has_nucleus_for_each_stress(tokens)
    and has_nucleus_between_breaks(phones_in(tokens))
}

// Between any two places where the writer began a syllable, there's a nucleus.
spec fn has_nucleus_between_breaks(word: [Phone]) -> Bool {
  every later in 0..word.size {
    every first in 0..later {
      if word[first].follows_break and word[later].follows_break {
        any at in first..later { word[at].kind != :consonant }
      }
    }
  }
}

// The word has a nucleus, and so has each part between dots that has any sound.
spec fn has_nuclei(tokens: [Token]) -> Bool {
  tokens.any(stands_for_nucleus)
    and every part in tokens.split_where(token => token.meaning == :syllable_break) {
      part.any(stands_for_nucleus) or not part.any(token => token.meaning is some(:sound(_, _)))
    }
}

spec fn has_nucleus_for_each_stress(tokens: [Token]) -> Bool {
  every at, token in tokens {
    if token.meaning is some(:stress(_)) { awaits_nucleus(tokens[at + 1..]) }
  }
}

// A nucleus comes before any stress mark does.
spec fn awaits_nucleus(tokens: [Token]) -> Bool {
  first = tokens.first() else return false
  stands_for_nucleus(first)
    or (first.meaning is not some(:stress(_)) and awaits_nucleus(tokens[1..]))
}

spec fn are_in_order(tokens: [Token], size: Int) -> Bool {
  every last in 0..tokens.size {
    every first in 0..last + 1 { tokens[first].start < tokens[last].end <= size }
  }
}

// The word has a nucleus, and only sounds that the tokens have.
spec fn is_made_of(word: [Phone], tokens: [Token]) -> Bool {
  word.any(phone => phone.kind != :consonant) and every phone in word {
    tokens.any(token => token.meaning == :sound(phone.sound, phone.kind))
  }
}
