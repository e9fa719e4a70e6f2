// Writes a dictionary's entry out as the plain transcriptions that it stands for.
//
// Each is plain text, which is then read from scratch, so it's respelled just as if it were typed.

import ./inventory { Inventory }
import ./symbols { Symbols, Token, glyph_keys, glyphs }
import ./transcription { TranscriptionError, UnknownSymbol, outer_brackets, tokens_of }

// Each offset counts bytes from the start of the entry.
pub type EntryError =
  | unknown_symbols(List<UnknownSymbol>)
  | empty_variant(Size)
  | refused_variant(Size, TranscriptionError)

pub EntryError is Shown {
  fn text(self) -> Text {
    match self {
      :unknown_symbols(found) =>
        "not in the table: {found.map(each => "{each} at byte {each.offset}").join(", ")}"
      :empty_variant(offset) => "the variant at byte {offset} is empty"
      :refused_variant(offset, reason) => "in the variant at byte {offset}, {reason}"
    }
  }
}

// Where a variant begins in its entry, and the transcription of its reading.
pub data Variant { offset: Size, full: Text }

// A glyph that the entry is read as, and the offset of what was written for it.
type Piece { text: Text, key: Text, offset: Size }

// A variant that hasn't been written out yet.
type Draft { offset: Size, pieces: List<Piece> }

pub fn variants_of(entry: Str, inventory: Inventory) -> List<Variant> {
  symbols = inventory.symbols
  written = pieces_of(entry)
  drafts = drafts_of(written, entry.size, symbols)

  unknown = Set.of(drafts.flat_map(draft => unknown_offsets(draft.pieces, symbols)))
  if not unknown.is_empty() {
    found = written.filter(piece => unknown.has(piece.offset))
    fail EntryError.unknown_symbols(found.map(piece => UnknownSymbol {
      symbol: piece.text,
      offset: piece.offset,
    }))
  }

  drafts.map(draft => Variant { offset: draft.offset, full: text_of(draft.pieces) })
}

fn pieces_of(text: Str) -> List<Piece> {
  written = glyphs(text)
  keys = glyph_keys(written)
  offsets = offsets_of(written)
  List.filled_by(written.size, at => Piece {
    text: written[at],
    key: keys[at],
    offset: offsets[at],
  })
}

// Returns where each of these begins if they're joined, and then where the last one ends.
fn offsets_of(texts: [Text]) -> List<Size> {
  var offsets: List<Size> = [0]
  for at, text in texts { offsets.push(offsets[at] + text.size) }
  offsets
}

fn text_of(pieces: [Piece]) -> Text { pieces.map(piece => piece.text).join("") }

// Splits an entry of this many bytes at its separators.
fn drafts_of(pieces: [Piece], size: Size, symbols: Symbols) -> List<Draft> {
  var drafts = List<Draft>(), start: Size = 0
  for at, piece in pieces {
    if is_separator(pieces, at, symbols) {
      drafts.push(Draft(pieces[start..at], piece.offset))
      start = at + 1
    }
  }

  drafts.push(Draft(pieces[start..], size))

  // Brackets around the whole entry go around each variant, and are left for respelling to drop.
  last = drafts.size - 1
  if brackets_of(pieces, symbols) is some((opening, closing))
      and brackets_of(drafts[0].pieces, symbols) is none
      and brackets_of(drafts[last].pieces, symbols) is none {
    for edit draft in drafts[1..] { draft.pieces.insert(0, pieces[opening]) }
    for edit draft in drafts[..last] { draft.pieces.push(pieces[closing]) }
  }

  drafts
}

// A variant that's only spaces is placed at its end.
fn Draft.new(pieces: [Piece], end: Size) -> Draft {
  Draft { offset: pieces.first_where(piece => piece.key != " ")?.offset else end, pieces }
}

fn is_separator(pieces: [Piece], at: Size, symbols: Symbols) -> Bool {
  pieces[at].key is "," | ";"
    and (pieces.get(at + 1) is some(next) and next.key == " ")
    and not is_listed(pieces[at].key, symbols)
}

fn is_listed(key: Str, symbols: Symbols) -> Bool { symbols.meaning_of([key]) is not none }

fn brackets_of(pieces: [Piece], symbols: Symbols) -> (Size, Size)? {
  outer_brackets(pieces.map(piece => piece.key), symbols)
}

// Returns the offset in the entry of whatever is an unknown symbol in this reading.
fn unknown_offsets(reading: [Piece], symbols: Symbols) -> List<Size> {
  origins = reading.flat_map(piece => List.filled(piece.text.size, piece.offset))
  tokens_by_bytes(text_of(reading), symbols)
    .filter(token => token.meaning is none)
    .flat_map(token => origins[token.start..token.end])
}

// The tokens of a transcription, with their ends counted in bytes and not in glyphs.
fn tokens_by_bytes(text: Str, symbols: Symbols) -> List<Token> {
  offsets = offsets_of(glyphs(text))
  tokens_of(text, symbols)
    .map(token => Token { ..token, start: offsets[token.start], end: offsets[token.end] })
}
