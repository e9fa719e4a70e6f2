// Checks a scheme, and indexes it for the steps of respelling. A mistake in a scheme is reported
// here, and not later by whichever word happens to meet it.

import unicode
import ./misleading { Avoider, Misleading }
import ./positions { Position, is_complete }
import ./scheme { Scheme, Sound }
import ./syllables { Onsets }
import ./symbols { Meaning, Symbols, glyph_keys, glyphs }

pub type Inventory {
  pub readonly sounds: List<Sound>,
  pub readonly symbols: Symbols,
  pub readonly onsets: Onsets,
  pub readonly avoider: Avoider,
}

// A case holds the symbol, letters or cluster at fault. For no_symbol, it's the sound's example.
pub type SchemeError =
  | no_symbol(Text)
  | no_example(Text)
  | invalid_symbol(Text)
  | duplicate_symbol(Text)
  | invalid_letters(Text)
  | no_capitals(Text)
  | impossible_position(Text, Position)
  | incomplete_spellings(Text)
  | invalid_cluster(Text)
  | not_a_consonant(Text)

pub SchemeError is Shown {
  fn text(self) -> Text {
    match self {
      :no_symbol(example) => "the sound with the example “{example}” has no symbol"
      :no_example(symbol) => "“{symbol}” has no example for the key"
      :invalid_symbol(symbol) => "“{symbol}” is empty, has a space or begins with a diacritic"
      :duplicate_symbol(symbol) => "“{symbol}” has two meanings"
      :invalid_letters(letters) => "“{letters}” isn't made of lower-case letters and apostrophes"
      :no_capitals(letters) => "“{letters}” has no capitals to show that it's stressed"
      :impossible_position(symbol, position) => "“{symbol}” is never in position {position.name}"
      :incomplete_spellings(symbol) => "“{symbol}” has no spelling for some positions"
      :invalid_cluster(cluster) => "“{cluster}” isn't consonants that may begin a syllable"
      :not_a_consonant(symbol) => "“{symbol}” isn't one of the table's consonants"
    }
  }
}

pub fn Inventory.new(scheme: Scheme) -> Inventory {
  sounds = scheme.sounds.map(sound => checked_sound(sound))
  symbols = symbols_of(scheme)
  onsets = onsets_of(scheme, symbols)
  sequences =
    scheme.misleading.map(one => Misleading { ..one, letters: checked_letters(one.letters) })
  Inventory { sounds, symbols, onsets, avoider: Avoider(sequences) }
}

fn checked_sound(take sound: Sound) -> Sound {
  symbol = sound.symbols.first() else fail SchemeError.no_symbol(sound.example)
  if sound.example.is_blank() { fail SchemeError.no_example(symbol) }

  for edit spelling in sound.spellings {
    spelling.letters = checked_letters(spelling.letters)
    if sound.kind.is_nucleus() and unicode.upper(spelling.letters) == spelling.letters {
      fail SchemeError.no_capitals(spelling.letters)
    }

    if not spelling.position.admits(sound.kind) {
      fail SchemeError.impossible_position(symbol, spelling.position)
    }
  }

  if not is_complete(sound.spellings, sound.kind) { fail SchemeError.incomplete_spellings(symbol) }
  sound
}

// No letters would hide a sound, a capital would look like stress, and a hyphen or a space would
// look like a break.
fn checked_letters(letters: Str) -> Text {
  is_valid = letters.char_list().first() is some(first)
    and not is_diacritic(first)
    and letters.char_list()
      .all(char => unicode.is_letter(char) or is_diacritic(char) or char is '\'' | '’')
    and unicode.lower(letters) == letters
    and not letters.char_list().any(unicode.is_upper)  // Some capitals have no lower case.
  if not is_valid { fail SchemeError.invalid_letters(letters) }
  unicode.nfc(letters)
}

fn is_diacritic(char: Char) -> Bool {
  unicode.category(char) is :nonspacing_mark | :spacing_mark | :enclosing_mark
}

fn symbols_of(scheme: Scheme) -> Symbols {
  var symbols = Symbols()
  define(edit symbols, scheme.primary_stress, :stress(:primary))
  define(edit symbols, scheme.secondary_stress, :stress(:secondary))
  define(edit symbols, scheme.syllable_break, :syllable_break)
  for index, sound in scheme.sounds {
    define(edit symbols, sound.symbols, :sound(index, sound.kind))
  }

  symbols
}

fn define(edit symbols: Symbols, written: [Text], meaning: Meaning) {
  for symbol in written {
    chars = symbol.char_list()
    if chars.is_empty() or is_diacritic(chars[0]) or chars.any(char => char.is_space()) {
      fail SchemeError.invalid_symbol(symbol)
    }

    if not symbols.add(symbol, meaning) { fail SchemeError.duplicate_symbol(symbol) }
  }
}

fn onsets_of(scheme: Scheme, symbols: Symbols) -> Onsets {
  var onsets = Onsets {}
  for symbol in scheme.coda_only {
    some([sound]) = consonants_in(symbol, symbols) else fail SchemeError.not_a_consonant(symbol)
    onsets.coda_only.push(sound)
  }

  for cluster in scheme.clusters {
    sounds = consonants_in(cluster, symbols) else fail SchemeError.invalid_cluster(cluster)
    if sounds.is_empty() or onsets.coda_only.has(sounds[0]) {
      fail SchemeError.invalid_cluster(cluster)
    }

    onsets.clusters.push(sounds)
  }

  onsets
}

// Returns none if the text holds anything else. A break just keeps symbols apart, as in "t.s".
fn consonants_in(text: Str, symbols: Symbols) -> List<Size>? {
  var sounds = List<Size>()
  for token in symbols.scan(glyph_keys(glyphs(text))) {
    match try token.meaning {
      :sound(sound, :consonant) => sounds.push(sound)
      :syllable_break => {}
      else => return none
    }
  }

  sounds
}
