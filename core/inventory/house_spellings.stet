// Checks a scheme's house spellings.

part of inventory

fn house_spellings_of(scheme: Scheme, symbols: Symbols) -> Map<Size, Text> {
  claim if succeeds { has_house_spellings(result, scheme.house_spellings, symbols) }

  var spellings = Map<Size, Text>()
  for at, house in scheme.house_spellings {
    invariant has_house_spellings(spellings, scheme.house_spellings[..at], symbols)

    some(:sound(sound, kind)) =
      symbols.meaning_of(keys_of(house.symbol)) else fail SchemeError.not_a_sound(house.symbol)
    letters = checked_spelling(house.letters, kind)
    if spellings.get_or_insert(sound, letters) != letters {
      fail SchemeError.two_house_spellings(house.symbol)
    }
  }

  spellings
}

// Just these sounds have house spellings. So a scheme that gives one sound two isn't accepted.
spec fn has_house_spellings(
  spellings: Map<Size, Text>,
  listed: [HouseSpelling],
  symbols: Symbols,
) -> Bool {
  (every house in listed {
    any sound: Size {
      spellings.get(sound) is some(letters) and is_house_spelling(house, sound, letters, symbols)
    }
  })
    and every sound, letters in spellings {
      any house in listed { is_house_spelling(house, sound, letters, symbols) }
    }
}

spec fn is_house_spelling(
  house: HouseSpelling,
  sound: Size,
  letters: Str,
  symbols: Symbols,
) -> Bool {
  is_composed(letters, house.letters)
    and any kind: Kind { symbols.knows(house.symbol, :sound(sound, kind)) }
}
