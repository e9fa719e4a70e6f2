// Gives each symbol and mark its meaning, and looks up the sounds that a scheme's other lines name.

part of inventory

fn symbols_of(scheme: Scheme) -> Symbols {
  claim if succeeds {
    knows_all(result, scheme, scheme.sounds.size) and knows_only(result, scheme)
  }

  var symbols = Symbols()
  define(edit symbols, scheme.primary_stress, :stress(:primary))
  define(edit symbols, scheme.secondary_stress, :stress(:secondary))
  define(edit symbols, scheme.syllable_break, :syllable_break)
  for index, sound in scheme.sounds {
    invariant knows_all(symbols, scheme, index) and knows_only(symbols, scheme)

    define(edit symbols, sound.symbols, :sound(index, sound.kind))
  }

  symbols
}

fn define(edit symbols: Symbols, written: [Text], meaning: Meaning) {
  claim if succeeds {
    every symbol in written { symbols.knows(symbol, meaning) }
  }

  claim only_gains(symbols, old symbols, written, meaning)

  for symbol in written {
    check_symbol(symbol)
    if not symbols.add(symbol, meaning) { fail SchemeError.duplicate_symbol(symbol) }
  }
}

fn check_symbol(symbol: Str) {
  chars = symbol.char_list()
  if chars.is_empty() or is_diacritic(chars[0]) or chars.any(char => char.is_space()) {
    fail SchemeError.invalid_symbol(symbol)
  }
}

fn vowel_of(symbol: Str, symbols: Symbols) -> (Size, Kind) {
  claim if succeeds {
    is_vowel(symbol, result.0, symbols) and symbols.knows(symbol, :sound(result.0, result.1))
  }

  match symbols.meaning_of(keys_of(symbol)) {
    some(:sound(sound, kind)) if kind is :vowel | :short_vowel => (sound, kind)
    else => fail SchemeError.not_a_vowel(symbol)
  }
}

fn consonant_of(symbol: Str, symbols: Symbols) -> Size {
  claim if succeeds { symbols.knows(symbol, :sound(result, :consonant)) }

  match symbols.meaning_of(keys_of(symbol)) {
    some(:sound(sound, :consonant)) => sound
    else => fail SchemeError.not_a_consonant(symbol)
  }
}

// Every mark has its meaning, and so has every symbol of this many sounds.
spec fn knows_all(symbols: Symbols, scheme: Scheme, count: Int) -> Bool {
  (every mark in scheme.primary_stress { symbols.knows(mark, :stress(:primary)) })
    and (every mark in scheme.secondary_stress { symbols.knows(mark, :stress(:secondary)) })
    and (every mark in scheme.syllable_break { symbols.knows(mark, :syllable_break) })
    and every index, sound in scheme.sounds {
      if index < count {
        every symbol in sound.symbols { symbols.knows(symbol, :sound(index, sound.kind)) }
      }
    }
}

// Nothing has a meaning that the scheme doesn't give it.
spec fn knows_only(symbols: Symbols, scheme: Scheme) -> Bool {
  every keys: List<Text> {
    if symbols.meaning_of(keys) is some(meaning) {
      match meaning {
        :word_break => is_written(keys, " ")
        :syllable_break => is_among(keys, scheme.syllable_break)
        :stress(:primary) => is_among(keys, scheme.primary_stress)
        :stress(:secondary) => is_among(keys, scheme.secondary_stress)
        :stress(:unstressed) => false
        :sound(index, kind) => scheme.sounds.get(index) is some(sound)
          and sound.kind == kind
          and is_among(keys, sound.symbols)
      }
    }
  }
}

spec fn is_among(keys: [Text], written: [Text]) -> Bool {
  any symbol in written { is_written(keys, symbol) }
}

spec fn only_gains(symbols: Symbols, before: Symbols, written: [Text], meaning: Meaning) -> Bool {
  every keys: List<Text> {
    symbols.meaning_of(keys) == before.meaning_of(keys)
      or (before.meaning_of(keys) is none
        and symbols.meaning_of(keys) == meaning
        and is_among(keys, written))
  }
}

spec fn is_vowel(symbol: Str, sound: Size, symbols: Symbols) -> Bool {
  symbols.knows(symbol, :sound(sound, :vowel)) or symbols.knows(symbol, :sound(sound, :short_vowel))
}
