// Checks the table's sounds, and the letters of spellings and misleading sequences.

part of inventory

fn checked_sound(take sound: Sound) -> Sound {
  claim if succeeds { is_copy_of(result, old sound) }
  claim if succeeds {
    result.symbols.size > 0 and is_complete(result.spellings, result.kind)
  }

  symbol = sound.symbols.first() else fail SchemeError.no_symbol(sound.example)
  if sound.example.is_blank() { fail SchemeError.no_example(symbol) }

  for edit spelling in sound.spellings {
    spelling.letters = checked_spelling(spelling.letters, sound.kind)
    if not spelling.position.admits(sound.kind) {
      fail SchemeError.impossible_position(symbol, spelling.position)
    }
  }

  if not is_complete(sound.spellings, sound.kind) { fail SchemeError.incomplete_spellings(symbol) }
  sound
}

fn checked_spelling(written: Str, kind: Kind) -> Text {
  claim if succeeds { is_composed(result, written) }

  letters = checked_letters(written)
  if kind.is_nucleus() and unicode.upper(letters) == letters {
    fail SchemeError.no_capitals(letters)
  }

  letters
}

// No letters would hide a sound, a capital would look like stress, and a hyphen or a space would
// look like a break.
fn checked_letters(letters: Str) -> Text {
  claim if succeeds { is_composed(result, letters) }

  is_valid = letters.char_list().first() is some(first)
    and not is_diacritic(first)
    and letters.char_list()
      .all(char => unicode.is_letter(char) or is_diacritic(char) or char is '\'' | '’')
    and unicode.lower(letters) == letters
    and not letters.char_list().any(unicode.is_upper)  // Some capitals have no lower case.
  if not is_valid { fail SchemeError.invalid_letters(letters) }
  unicode.nfc(letters)
}

fn is_diacritic(char: Char) -> Bool {
  unicode.category(char) is :nonspacing_mark | :spacing_mark | :enclosing_mark
}

// A copy may differ in how the accents of its letters are encoded.
spec fn is_copy_of(sound: Sound, given: Sound) -> Bool {
  sound.kind == given.kind
    and sound.symbols == given.symbols
    and sound.example == given.example
    and sound.spellings.size == given.spellings.size
    and every at, spelling in sound.spellings {
      spelling.position == given.spellings[at].position
        and is_composed(spelling.letters, given.spellings[at].letters)
    }
}

spec fn are_copies_of(sequences: [Misleading], given: [Misleading]) -> Bool {
  sequences.size == given.size and every at, sequence in sequences {
    sequence.anchor == given[at].anchor and is_composed(sequence.letters, given[at].letters)
  }
}

spec fn is_composed(letters: Str, given: Str) -> Bool {
  unicode.nfc(given) returns _ and unicode.nfc(given) == letters
}
