// Writes a dictionary's entry out as the plain transcriptions that it stands for.
//
// Each is plain text, which is then read from scratch, so it's respelled just as if it were typed.

part entries/pieces, entries/variants, entries/optional, proofs/entries

import ./brackets { outer_brackets }
import ./inventory { Inventory }
import ./symbols { Symbols, Token, glyph_keys, glyphs, keys_of, offsets_of }
import ./transcription { TranscriptionError, tokens_of }
import ./unknown { UnknownSymbol, not_in_table }

// Each offset counts bytes from the start of the entry.
pub type EntryError =
  | unknown_symbols(List<UnknownSymbol>)
  | empty_parentheses(Size)
  | nested_parenthesis(Size)
  | unmatched_parenthesis(Size)
  | empty_variant(Size)
  | refused_variant(Size, TranscriptionError)

pub EntryError is Shown {
  fn text(self) -> Text {
    match self {
      :unknown_symbols(found) => not_in_table(found, with_offsets: true)
      :empty_parentheses(offset) => "the parentheses at byte {offset} are empty"
      :nested_parenthesis(offset) => "the parenthesis at byte {offset} is inside another pair"
      :unmatched_parenthesis(offset) =>
        "the parenthesis at byte {offset} has no match in its variant"
      :empty_variant(offset) => "the variant at byte {offset} is empty"
      :refused_variant(offset, reason) => "in the variant at byte {offset}, {reason}"
    }
  }
}

// Where a variant begins in its entry, and the transcriptions of its readings. It has no short one
// if it has no optional part.
pub data Variant { offset: Size, full: Text, short: Text? }

pub fn variants_of(entry: Str, inventory: Inventory) -> List<Variant> {
  written = pieces_of(entry)
  variants = raw_variants_of(with_stand_ins(written, inventory), entry.size, inventory.symbols)
  check_symbols(variants, written, inventory.symbols)
  variants.map(variant => written_out(variant, inventory))
}

// Fails if any variant has an unknown symbol, and names what was written for each in the entry.
fn check_symbols(variants: [RawVariant], written: [Piece], symbols: Symbols) {
  offsets = Set.of(variants.flat_map(variant => unknown_offsets(variant, symbols)))
  if offsets.is_empty() { return }

  found = written.filter(piece => offsets.has(piece.offset))
  fail EntryError.unknown_symbols(found.map(piece => UnknownSymbol {
    symbol: piece.text,
    offset: piece.offset,
  }))
}

// Returns the offset in the entry of whatever is an unknown symbol in a variant's full reading,
// whether or not its parentheses match.
fn unknown_offsets(variant: RawVariant, symbols: Symbols) -> List<Size> {
  reading = variant.pieces.filter(piece => not is_parenthesis(piece, symbols))
  origins = reading.flat_map(piece => List.filled(piece.text.size, piece.offset))
  tokens_by_bytes(text_of(reading), symbols)
    .filter(token => token.meaning is none)
    .flat_map(token => origins[token.start..token.end])
}

fn written_out(variant: RawVariant, inventory: Inventory) -> Variant {
  // The full reading skips nothing but parentheses, so no symbol can hide in an optional part.
  claim if succeeds {
    result.full == without_parentheses(variant.pieces, inventory.symbols)
  }

  parts = parts_of(variant.pieces, inventory.symbols)
  full = parts.map(part => part.text).join("")
  proof join_has_each_part(parts)
  Variant { offset: variant.offset, full, short: short_reading(parts, full, inventory) }
}

// The tokens of a transcription, with their ends counted in bytes and not in glyphs.
fn tokens_by_bytes(text: Str, symbols: Symbols) -> List<Token> {
  offsets = offsets_of(glyphs(text))
  tokens_of(text, symbols)
    .map(token => Token { ..token, start: offsets[token.start], end: offsets[token.end] })
}
