// Finds the user's symbols in a text. A symbol may be several characters long, as "tʃ" is.

import unicode
import ./phones { Kind, Stress }

pub type Meaning = sound(Size, Kind) | stress(Stress) | syllable_break | word_break

// The keys are in the form that glyph_keys returns, and longest is the size of the longest one.
pub type Symbols { meanings: Map<List<Text>, Meaning>, longest: Size }

// The glyphs start..end of a text. It has no meaning if it's a glyph that isn't in the table.
pub data Token { start: Size, end: Size, meaning: Meaning? }

// Splits a text into glyphs. A glyph is a letter with its diacritics, and any letter that's tied to
// it. No symbol matches part of one, so the syllabic "n̩" is never taken for a plain "n".
pub fn glyphs(text: Str) -> List<Text> {
  var found = List<Text>(), is_tied = false
  for grapheme in unicode.graphemes(text) {
    if is_tied { found[found.size - 1].add(grapheme) } else { found.push(grapheme) }
    is_tied = grapheme.contains("\u{361}") or grapheme.contains("\u{35c}")
  }

  found
}

// Returns the byte at which each glyph of a text begins, and then the text's size.
pub fn offsets_of(written: [Text]) -> List<Size> {
  claim result.size == written.size + 1

  var offsets: List<Size> = [0]
  for at, glyph in written { offsets.push(offset_after(offsets[at], glyph)) }
  offsets
}

// This can't overflow, since it stays within the text, but that isn't proved.
fn offset_after(offset: Size, glyph: Str) -> Size { offset + glyph.size }

// Gives glyphs one form, however their accents were encoded and whatever kind of space they are.
pub fn glyph_keys(written: [Text]) -> List<Text> {
  written.map(glyph => if unicode.trim(glyph).is_empty() { " " } else { unicode.nfd(glyph) })
}

// The form in which the table holds a symbol.
pub fn keys_of(symbol: Str) -> List<Text> { glyph_keys(glyphs(symbol)) }

pub fn Symbols.new() -> Symbols {
  claim every keys: List<Text> {
    result.meaning_of(keys) is none | some(:word_break)
      and (result.meaning_of(keys) is none or is_written(keys, " "))
  }

  var symbols = Symbols { meanings: Map(), longest: 0 }
  _ = symbols.add(" ", :word_break)
  symbols
}

// Returns false if the symbol already means something else.
pub fn Symbols.add(edit self, symbol: Str, meaning: Meaning) -> Bool {
  claim result == @knows(symbol, meaning)
  claim every other: List<Text> {
    @meaning_of(other)
      == ((old self).meaning_of(other) else if is_written(other, symbol) { meaning } else { none })
  }

  keys = keys_of(symbol)
  @longest = max(@longest, keys.size)
  @meanings.get_or_insert(keys, meaning) == meaning
}

pub fn Symbols.meaning_of(self, keys: [Text]) -> Meaning? { @meanings.get(keys) }

// Takes the longest symbol at each point, unless a shorter one leaves fewer glyphs unknown. So with
// "a", "ai" and "iː" in the table, "aiː" is read as "a" and "iː".
pub fn Symbols.scan(self, keys: [Text]) -> List<Token> {
  claim covers(result, keys.size)
  claim every token in result { @has_read(keys, token) }

  ends = @best_ends(keys)
  var tokens = List<Token>(), start: Size = 0
  while start < keys.size {
    decreases keys.size - start

    end = ends[start]
    tokens.push(Token { start, end, meaning: @meanings.get(keys[start..end]) })
    start = end
  }

  tokens
}

// For each position, returns where a token that starts there should end.
fn Symbols.best_ends(self, keys: [Text]) -> List<Size> {
  claim result.size == keys.size and every start, end in result { start < end <= keys.size }

  var ends: List<Size> = List.filled(keys.size, keys.size)
  var unknown_from = List.filled(keys.size + 1, 0)
  for start in reverse 0..keys.size {
    var best_end = start + 1, fewest = unknown_from[start + 1] + 1
    for end in start + 1..=min(start + @longest, keys.size) {
      if unknown_from[end] <= fewest and @meanings.has(keys[start..end]) {
        best_end = end
        fewest = unknown_from[end]
      }
    }

    ends[start] = best_end
    unknown_from[start] = fewest
  }

  ends
}

// The tokens run from 0 to size, in order, with no gap and no overlap.
pub spec fn covers(tokens: [Token], size: Int) -> Bool {
  if tokens.size == 0 { return size == 0 }
  tokens[0].start == 0
    and tokens[tokens.size - 1].end == size
    and every i in 1..tokens.size { tokens[i - 1].end == tokens[i].start }
}

pub spec fn stands_for_nucleus(token: Token) -> Bool {
  token.meaning is some(:sound(_, :vowel | :short_vowel | :syllabic_consonant))
}

pub spec fn Symbols.has_read(self, keys: [Text], token: Token) -> Bool {
  token.start < token.end <= keys.size
    and token.meaning == @meanings.get(keys[token.start..token.end])
}

// Whether these glyphs are this symbol.
pub spec fn is_written(keys: [Text], symbol: Str) -> Bool {
  keys_of(symbol) returns _ and keys_of(symbol) == keys
}

pub spec fn Symbols.knows(self, symbol: Str, meaning: Meaning) -> Bool {
  keys_of(symbol) returns _ and @meaning_of(keys_of(symbol)) == meaning
}
