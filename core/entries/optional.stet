// Finds a variant's optional parts, and chooses those that its short reading keeps.

part of entries

// What one pair of parentheses holds, or a stretch of a variant that's outside them.
type Part { text: Text, is_optional: Bool }

fn parts_of(pieces: [Piece], symbols: Symbols) -> List<Part> {
  claim if succeeds { bytes_of(result) == without_parentheses(pieces, symbols) }

  var parts = List<Part>(), text = "", opened_at: Size? = none
  for at, piece in pieces {
    invariant bytes_of(parts) + text.bytes == without_parentheses(pieces[..at], symbols)

    if not is_parenthesis(piece, symbols) {
      text.add(piece.text)
    } else if piece.key == "(" {
      if opened_at is not none { fail EntryError.nested_parenthesis(piece.offset) }
      opened_at = piece.offset
      parts.push(Part { text: replace(edit text, ""), is_optional: false })
    } else {
      opening = opened_at.take() else fail EntryError.unmatched_parenthesis(piece.offset)
      if text.is_empty() { fail EntryError.empty_parentheses(opening) }
      parts.push(Part { text: replace(edit text, ""), is_optional: true })
    }
  }

  if opened_at is some(opening) { fail EntryError.unmatched_parenthesis(opening) }
  parts.push(Part { text, is_optional: false })
  parts
}

fn is_parenthesis(piece: Piece, symbols: Symbols) -> Bool {
  piece.key is "(" | ")" and not is_listed("(", symbols) and not is_listed(")", symbols)
}

// Leaves out the optional parts. A vowel before a loose consonant stays, or Helen would be HELN.
fn short_reading(parts: [Part], full: Str, inventory: Inventory) -> Text? {
  if not parts.any(part => part.is_optional) { return none }

  loose = loose_offsets(full, inventory)
  var short = "", end: Size = 0
  for part in parts {
    end += part.text.size
    if not part.is_optional or (loose.has(end) and is_one_vowel(part.text, inventory.symbols)) {
      short.add(part.text)
    }
  }

  short
}

// Returns where each loose consonant begins in a transcription.
fn loose_offsets(text: Str, inventory: Inventory) -> Set<Size> {
  tokens = tokens_by_bytes(text, inventory.symbols)
  marked = inventory.syllabics.mark(tokens)
  var offsets = Set<Size>()
  for at, token in tokens {
    if inventory.syllabics.is_loose(token, marked[at + 1..]) { offsets.add(token.start) }
  }

  offsets
}

// This takes a part alone, since in its reading the r of "ɑː(r)" is the end of a vowel too.
fn is_one_vowel(text: Str, symbols: Symbols) -> Bool {
  symbols.meaning_of(keys_of(text)) is some(:sound(_, :vowel | :short_vowel))
}

spec fn bytes_of(parts: [Part]) -> [u8] { parts.flat_map(part => part.text.bytes) }

spec fn without_parentheses(pieces: [Piece], symbols: Symbols) -> [u8] {
  has_parts = symbols.meaning_of(["("]) is none and symbols.meaning_of([")"]) is none
  pieces.flat_map(piece => if has_parts and piece.key is "(" | ")" { [] } else { piece.text.bytes })
}
