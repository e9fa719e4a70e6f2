// Finds an entry's variants, and the brackets that go around each.

part of entries

// A variant that hasn't been written out yet.
type RawVariant { offset: Size, pieces: List<Piece> }

// A variant that's only spaces is placed at its end.
fn RawVariant.new(pieces: [Piece], end: Size) -> RawVariant {
  RawVariant { offset: pieces.first_where(piece => piece.key != " ")?.offset else end, pieces }
}

// The size is the entry's as it was written, in bytes.
fn raw_variants_of(entry: [Piece], size: Size, symbols: Symbols) -> List<RawVariant> {
  var variants = split_at_separators(entry, size, symbols)
  share_brackets(edit variants, entry, symbols)
  variants
}

fn split_at_separators(pieces: [Piece], size: Size, symbols: Symbols) -> List<RawVariant> {
  var variants = List<RawVariant>(), start: Size = 0
  for at, piece in pieces {
    if is_separator(pieces, at, symbols) {
      variants.push(RawVariant(pieces[start..at], piece.offset))
      start = at + 1
    }
  }

  variants.push(RawVariant(pieces[start..], size))
  variants
}

// Puts any brackets that are around the whole entry around each of its variants, where they're left
// for respelling to drop.
fn share_brackets(edit variants: [RawVariant], entry: [Piece], symbols: Symbols) {
  (opening, closing) = brackets_of(entry, symbols) else return
  last = variants.size - 1
  if brackets_of(variants[0].pieces, symbols) is none
      and brackets_of(variants[last].pieces, symbols) is none {
    for edit variant in variants[1..] { variant.pieces.insert(0, entry[opening]) }
    for edit variant in variants[..last] { variant.pieces.push(entry[closing]) }
  }
}

fn is_separator(pieces: [Piece], at: Size, symbols: Symbols) -> Bool {
  pieces[at].key is "," | ";"
    and (pieces.get(at + 1) is some(next) and next.key == " ")
    and not is_listed(pieces[at].key, symbols)
}

fn brackets_of(pieces: [Piece], symbols: Symbols) -> (Size, Size)? {
  outer_brackets(pieces.map(piece => piece.key), symbols)
}
