// Writes a dictionary's entry out as the plain transcriptions that it stands for.
//
// Each is plain text, which is then read from scratch, so it's respelled just as if it were typed.

part proofs/entries

import ./brackets { outer_brackets }
import ./inventory { Inventory }
import ./symbols { Symbols, Token, glyph_keys, glyphs, keys_of, offsets_of }
import ./transcription { TranscriptionError, tokens_of }
import ./unknown { UnknownSymbol, not_in_table }

// Each offset counts bytes from the start of the entry.
pub type EntryError =
  | unknown_symbols(List<UnknownSymbol>)
  | empty_parentheses(Size)
  | nested_parenthesis(Size)
  | unmatched_parenthesis(Size)
  | empty_variant(Size)
  | refused_variant(Size, TranscriptionError)

pub EntryError is Shown {
  fn text(self) -> Text {
    match self {
      :unknown_symbols(found) => not_in_table(found, with_offsets: true)
      :empty_parentheses(offset) => "the parentheses at byte {offset} are empty"
      :nested_parenthesis(offset) => "the parenthesis at byte {offset} is inside another pair"
      :unmatched_parenthesis(offset) =>
        "the parenthesis at byte {offset} has no match in its variant"
      :empty_variant(offset) => "the variant at byte {offset} is empty"
      :refused_variant(offset, reason) => "in the variant at byte {offset}, {reason}"
    }
  }
}

// Where a variant begins in its entry, and the transcriptions of its readings. It has no short one
// if it has no optional part.
pub data Variant { offset: Size, full: Text, short: Text? }

// A glyph that the entry is read as, and the offset of what was written for it.
type Piece { text: Text, key: Text, offset: Size }

// A variant that hasn't been written out yet.
type RawVariant { offset: Size, pieces: List<Piece> }

// What one pair of parentheses holds, or a stretch of a variant that's outside them.
type Part { text: Text, is_optional: Bool }

pub fn variants_of(entry: Str, inventory: Inventory) -> List<Variant> {
  symbols = inventory.symbols
  written = pieces_of(entry)
  variants = split_variants(with_stand_ins(written, inventory), entry.size, symbols)

  unknown = Set.of(variants.flat_map(variant => unknown_offsets(variant, symbols)))
  if not unknown.is_empty() {
    found = written.filter(piece => unknown.has(piece.offset))
    fail EntryError.unknown_symbols(found.map(piece => UnknownSymbol {
      symbol: piece.text,
      offset: piece.offset,
    }))
  }

  variants.map(variant => written_out(variant, inventory))
}

fn written_out(variant: RawVariant, inventory: Inventory) -> Variant {
  // The full reading skips nothing but parentheses, so no symbol can hide in an optional part.
  claim if succeeds {
    result.full == without_parentheses(variant.pieces, inventory.symbols)
  }

  parts = parts_of(variant.pieces, inventory.symbols)
  full = parts.map(part => part.text).join("")
  proof join_has_each_part(parts)
  Variant { offset: variant.offset, full, short: short_reading(parts, full, inventory) }
}

fn pieces_of(text: Str) -> List<Piece> {
  written = glyphs(text)
  keys = glyph_keys(written)
  offsets = offsets_of(written)
  List.filled_by(written.size, at => Piece {
    text: written[at],
    key: keys[at],
    offset: offsets[at],
  })
}

fn text_of(pieces: [Piece]) -> Text { pieces.map(piece => piece.text).join("") }

// A separator is left alone, so a scheme may read a comma as ˌ and still have variants.
fn with_stand_ins(written: [Piece], inventory: Inventory) -> List<Piece> {
  var read = List<Piece>()
  for at, piece in written {
    if inventory.stand_ins.get(piece.key) is some(text)
        and not is_listed(piece.key, inventory.symbols)
        and not is_separator(written, at, inventory.symbols) {
      read.append(pieces_of(text).map(each => Piece { ..each, offset: piece.offset }))
    } else {
      read.push(piece)
    }
  }

  read
}

// Splits an entry of this many bytes at its separators.
fn split_variants(pieces: [Piece], size: Size, symbols: Symbols) -> List<RawVariant> {
  var variants = List<RawVariant>(), start: Size = 0
  for at, piece in pieces {
    if is_separator(pieces, at, symbols) {
      variants.push(RawVariant(pieces[start..at], piece.offset))
      start = at + 1
    }
  }

  variants.push(RawVariant(pieces[start..], size))

  // Brackets around the whole entry go around each variant, and are left for respelling to drop.
  last = variants.size - 1
  if brackets_of(pieces, symbols) is some((opening, closing))
      and brackets_of(variants[0].pieces, symbols) is none
      and brackets_of(variants[last].pieces, symbols) is none {
    for edit variant in variants[1..] { variant.pieces.insert(0, pieces[opening]) }
    for edit variant in variants[..last] { variant.pieces.push(pieces[closing]) }
  }

  variants
}

// A variant that's only spaces is placed at its end.
fn RawVariant.new(pieces: [Piece], end: Size) -> RawVariant {
  RawVariant { offset: pieces.first_where(piece => piece.key != " ")?.offset else end, pieces }
}

fn is_separator(pieces: [Piece], at: Size, symbols: Symbols) -> Bool {
  pieces[at].key is "," | ";"
    and (pieces.get(at + 1) is some(next) and next.key == " ")
    and not is_listed(pieces[at].key, symbols)
}

fn is_listed(key: Str, symbols: Symbols) -> Bool { symbols.meaning_of([key]) is not none }

fn brackets_of(pieces: [Piece], symbols: Symbols) -> (Size, Size)? {
  outer_brackets(pieces.map(piece => piece.key), symbols)
}

// Returns the offset in the entry of whatever is an unknown symbol in a variant's full reading,
// whether or not its parentheses match.
fn unknown_offsets(variant: RawVariant, symbols: Symbols) -> List<Size> {
  reading = variant.pieces.filter(piece => not is_parenthesis(piece, symbols))
  origins = reading.flat_map(piece => List.filled(piece.text.size, piece.offset))
  tokens_by_bytes(text_of(reading), symbols)
    .filter(token => token.meaning is none)
    .flat_map(token => origins[token.start..token.end])
}

fn is_parenthesis(piece: Piece, symbols: Symbols) -> Bool {
  piece.key is "(" | ")" and not is_listed("(", symbols) and not is_listed(")", symbols)
}

fn parts_of(pieces: [Piece], symbols: Symbols) -> List<Part> {
  claim if succeeds { bytes_of(result) == without_parentheses(pieces, symbols) }

  var parts = List<Part>(), text = "", opened_at: Size? = none
  for at, piece in pieces {
    invariant bytes_of(parts) + text.bytes == without_parentheses(pieces[..at], symbols)

    if not is_parenthesis(piece, symbols) {
      text.add(piece.text)
    } else if piece.key == "(" {
      if opened_at is not none { fail EntryError.nested_parenthesis(piece.offset) }
      opened_at = piece.offset
      parts.push(Part { text: replace(edit text, ""), is_optional: false })
    } else {
      opening = opened_at.take() else fail EntryError.unmatched_parenthesis(piece.offset)
      if text.is_empty() { fail EntryError.empty_parentheses(opening) }
      parts.push(Part { text: replace(edit text, ""), is_optional: true })
    }
  }

  if opened_at is some(opening) { fail EntryError.unmatched_parenthesis(opening) }
  parts.push(Part { text, is_optional: false })
  parts
}

// Leaves out the optional parts. A vowel before a loose consonant stays, or Helen would be HELN.
fn short_reading(parts: [Part], full: Str, inventory: Inventory) -> Text? {
  if not parts.any(part => part.is_optional) { return none }

  loose = loose_offsets(full, inventory)
  var short = "", end: Size = 0
  for part in parts {
    end += part.text.size
    if not part.is_optional or (loose.has(end) and is_one_vowel(part.text, inventory.symbols)) {
      short.add(part.text)
    }
  }

  short
}

// Returns where each loose consonant begins in a transcription.
fn loose_offsets(text: Str, inventory: Inventory) -> Set<Size> {
  tokens = tokens_by_bytes(text, inventory.symbols)
  marked = inventory.syllabics.mark(tokens)
  var offsets = Set<Size>()
  for at, token in tokens {
    if inventory.syllabics.is_loose(token, marked[at + 1..]) { offsets.add(token.start) }
  }

  offsets
}

// This takes a part alone, since in its reading the r of "ɑː(r)" is the end of a vowel too.
fn is_one_vowel(text: Str, symbols: Symbols) -> Bool {
  symbols.meaning_of(keys_of(text)) is some(:sound(_, :vowel | :short_vowel))
}

// The tokens of a transcription, with their ends counted in bytes and not in glyphs.
fn tokens_by_bytes(text: Str, symbols: Symbols) -> List<Token> {
  offsets = offsets_of(glyphs(text))
  tokens_of(text, symbols)
    .map(token => Token { ..token, start: offsets[token.start], end: offsets[token.end] })
}

spec fn bytes_of(parts: [Part]) -> [u8] { parts.flat_map(part => part.text.bytes) }

spec fn without_parentheses(pieces: [Piece], symbols: Symbols) -> [u8] {
  has_parts = symbols.meaning_of(["("]) is none and symbols.meaning_of([")"]) is none
  pieces.flat_map(piece => if has_parts and piece.key is "(" | ")" { [] } else { piece.text.bytes })
}
