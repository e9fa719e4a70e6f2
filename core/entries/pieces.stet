// Reads an entry as glyphs that remember where they were written, and replaces its stand-ins.

part of entries

// A glyph that the entry is read as, and the offset of what was written for it.
type Piece { text: Text, key: Text, offset: Size }

fn pieces_of(text: Str) -> List<Piece> {
  written = glyphs(text)
  keys = glyph_keys(written)
  offsets = offsets_of(written)
  List.filled_by(written.size, at => Piece {
    text: written[at],
    key: keys[at],
    offset: offsets[at],
  })
}

// A separator is left alone, so a scheme may read a comma as ˌ and still have variants.
fn with_stand_ins(written: [Piece], inventory: Inventory) -> List<Piece> {
  var read = List<Piece>()
  for at, piece in written {
    if inventory.stand_ins.get(piece.key) is some(text)
        and not is_listed(piece.key, inventory.symbols)
        and not is_separator(written, at, inventory.symbols) {
      read.append(pieces_of(text).map(each => Piece { ..each, offset: piece.offset }))
    } else {
      read.push(piece)
    }
  }

  read
}

fn is_listed(key: Str, symbols: Symbols) -> Bool { symbols.meaning_of([key]) is not none }

fn text_of(pieces: [Piece]) -> Text { pieces.map(piece => piece.text).join("") }
