// Reads a phonetic transcription as words of phones.

part transcription/phones, transcription/marks, proofs/transcription

import ./brackets { without_brackets }
import ./phones { Phone, Stress }
import ./syllabics { Syllabics }
import ./symbols {
  Meaning, Symbols, Token, covers, glyph_keys, glyphs, offsets_of, stands_for_nucleus,
}
import ./unknown { UnknownSymbol, not_in_table }

// A case with a Text holds the word that's at fault, as it was written.
pub type TranscriptionError =
  | unknown_symbols(List<UnknownSymbol>)
  | no_vowel(Text)
  | stray_stress(Text)
  | empty

pub TranscriptionError is Shown {
  fn text(self) -> Text {
    match self {
      :unknown_symbols(found) => not_in_table(found, with_offsets: false)
      :no_vowel(word) => "a syllable of “{word}” has no vowel or syllabic consonant"
      :stray_stress(word) => "a stress mark in “{word}” has no syllable of its own"
      :empty => "the transcription is empty"
    }
  }
}

pub fn read_words(transcription: Str, symbols: Symbols, syllabics: Syllabics) -> List<List<Phone>> {
  spec found = tokens_of(transcription, symbols)
  spec tokens = syllabics.mark(found)

  claim if found.any(token => token.meaning is none) { fails :unknown_symbols(_) }
  claim succeeds == is_well_formed(tokens)
  claim if succeeds { are_words_in(result, tokens) }
  claim if succeeds {
    result.flat_map(word => indexes_of(word)) == indexes_in(tokens)
  }

  // What's read can be spelled.
  claim never panics except [symbols.offset_after]
  claim if succeeds {
    every word in result { word.any(phone => phone.kind != :consonant) }
  }

  claim if succeeds {
    every word in result {
      every phone in word {
        (any keys: List<Text> { symbols.meaning_of(keys) == :sound(phone.sound, phone.kind) })
          or (phone.kind == :syllabic_consonant
            and any _, form in syllabics.forms { form == phone.sound })
      }
    }
  }

  written = glyphs(transcription)
  words_of(syllabics.mark(symbols.scan(without_brackets(glyph_keys(written), symbols))), written)
}

// What the search for symbols finds in a transcription. The claims about a respelling start here.
pub fn tokens_of(transcription: Str, symbols: Symbols) -> List<Token> {
  spec keys = glyph_keys(glyphs(transcription))

  // No glyph is left out, and one that the table lists on its own never gets another meaning.
  claim covers(result, keys.size)
  claim every token in result {
    if token.end == token.start + 1
        and symbols.meaning_of(keys[token.start..token.end]) is some(meaning) {
      token.meaning == meaning
    }
  }

  symbols.scan(without_brackets(glyph_keys(glyphs(transcription)), symbols))
}

fn words_of(tokens: [Token], written: [Text]) -> List<List<Phone>> {
  proved require are_in_order(tokens, written.size)
  claim never panics except [symbols.offset_after]
  claim if succeeds {
    every word in result { is_made_of(word, tokens) }
  }

  claim if tokens.any(token => token.meaning is none) { fails :unknown_symbols(_) }
  claim succeeds == is_well_formed(tokens)
  claim if succeeds { are_words_in(result, tokens) }
  claim if succeeds {
    result.flat_map(word => indexes_of(word)) == indexes_in(tokens)
  }

  if tokens.any(token => token.meaning is none) {
    fail TranscriptionError.unknown_symbols(unknown_symbols(tokens, written))
  }

  var words = List<List<Phone>>(), start: Size = 0
  while start < tokens.size {
    invariant words.flat_map(word => indexes_of(word)) == indexes_in(tokens[..start])
    invariant words.size <= words_in(tokens).size
      and words_in(tokens)[words.size..] == words_in(tokens[start..])
    invariant every at, word in words {
      is_valid_word(words_in(tokens)[at]) and word == phones_in(words_in(tokens)[at])
    }

    invariant every word in words { is_made_of(word, tokens) }
    decreases tokens.size - start

    rest = tokens[start..]
    length = rest.find_where(token => token.meaning == :word_break) else rest.size
    if length == 0 {
      start += 1
    } else {
      words.push(word_of(rest[..length], written))
      start += length
    }
  }

  if words.is_empty() { fail TranscriptionError.empty }
  words
}

fn unknown_symbols(tokens: [Token], written: [Text]) -> List<UnknownSymbol> {
  proved require are_in_order(tokens, written.size)
  claim result.size == tokens.count(token => token.meaning is none)

  offsets = offsets_of(written)
  tokens
    .filter(token => token.meaning is none)
    .map(token => UnknownSymbol { symbol: excerpt([token], written), offset: offsets[token.start] })
}

fn word_of(tokens: [Token], written: [Text]) -> List<Phone> {
  proved require tokens.size > 0 and are_in_order(tokens, written.size)
  proved require is_one_word(tokens)
  claim never panics
  claim if succeeds { is_made_of(result, tokens) }
  claim succeeds == is_valid_word(tokens)
  claim if succeeds { result == phones_in(tokens) }
  claim if succeeds { indexes_of(result) == indexes_in(tokens) }

  // No stress mark is lost, and none is made up.
  claim if succeeds { primaries_of(result) == primaries_in(tokens) }

  word = phones_of(tokens)
  check_marks(tokens, word, written)
  word
}

fn excerpt(tokens: [Token], written: [Text]) -> Text {
  written[tokens[0].start..tokens[tokens.size - 1].end].join("")
}

// The runs of tokens between spaces.
pub spec fn words_in(tokens: [Token]) -> [[Token]] {
  decreases tokens.size

  if tokens.size == 0 { return [] }
  end = tokens.find_where(token => token.meaning == :word_break) else tokens.size
  if end == 0 { words_in(tokens[1..]) } else { [tokens[..end]] + words_in(tokens[end..]) }
}

pub spec fn are_words_in(words: [List<Phone>], tokens: [Token]) -> Bool {
  words.size == words_in(tokens).size
    and every at, word in words { word == phones_in(words_in(tokens)[at]) }
}

// Every symbol is known, and there are words, all of them valid.
pub spec fn is_well_formed(tokens: [Token]) -> Bool {
  tokens.all(token => token.meaning is not none)
    and words_in(tokens).size > 0
    and every word in words_in(tokens) { is_valid_word(word) }
}

spec fn are_in_order(tokens: [Token], size: Int) -> Bool {
  every last in 0..tokens.size {
    every first in 0..last + 1 { tokens[first].start < tokens[last].end <= size }
  }
}
