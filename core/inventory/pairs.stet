// Checks a scheme's vowel pairs and coda pairs.

part of inventory

fn pairs_of(scheme: Scheme, symbols: Symbols) -> Pairs {
  claim if succeeds {
    has_pairs(result, scheme.vowel_pairs, scheme.coda_pairs, symbols)
  }

  var pairs = Pairs {}
  for at, pair in scheme.vowel_pairs {
    invariant has_pairs(pairs, scheme.vowel_pairs[..at], [], symbols)

    (first, _) = vowel_of(pair.first, symbols)
    (second, _) = vowel_of(pair.second, symbols)
    joined = vowel_of(pair.joined, symbols)
    if pairs.vowels.get_or_insert((first, second), joined) != joined {
      fail SchemeError.duplicate_symbol("{pair.first} {pair.second}")
    }
  }

  for at, pair in scheme.coda_pairs {
    invariant has_pairs(pairs, scheme.vowel_pairs, scheme.coda_pairs[..at], symbols)

    (vowel, _) = vowel_of(pair.vowel, symbols)
    consonant = consonant_of(pair.consonant, symbols)
    joined = vowel_of(pair.joined, symbols)
    if pairs.vowels.get_or_insert((vowel, consonant), joined) != joined {
      fail SchemeError.duplicate_symbol("{pair.vowel} {pair.consonant}")
    }
  }

  pairs
}

// These pairs are joined, and no others.
spec fn has_pairs(pairs: Pairs, listed: [VowelPair], codas: [CodaPair], symbols: Symbols) -> Bool {
  (every pair in listed {
    any sounds: (Size, Size) {
      pairs.vowels.get(sounds) is some(vowel) and is_pair(pair, sounds, vowel, symbols)
    }
  })
    and (every pair in codas {
      any sounds: (Size, Size) {
        pairs.vowels.get(sounds) is some(vowel) and is_coda_pair(pair, sounds, vowel, symbols)
      }
    })
    and every sounds, vowel in pairs.vowels {
      (any pair in listed { is_pair(pair, sounds, vowel, symbols) })
        or any pair in codas { is_coda_pair(pair, sounds, vowel, symbols) }
    }
}

spec fn is_pair(
  pair: VowelPair,
  sounds: (Size, Size),
  vowel: (Size, Kind),
  symbols: Symbols,
) -> Bool {
  is_vowel(pair.first, sounds.0, symbols)
    and is_vowel(pair.second, sounds.1, symbols)
    and vowel.1 is :vowel | :short_vowel
    and symbols.knows(pair.joined, :sound(vowel.0, vowel.1))
}

spec fn is_coda_pair(
  pair: CodaPair,
  sounds: (Size, Size),
  vowel: (Size, Kind),
  symbols: Symbols,
) -> Bool {
  is_vowel(pair.vowel, sounds.0, symbols)
    and symbols.knows(pair.consonant, :sound(sounds.1, :consonant))
    and vowel.1 is :vowel | :short_vowel
    and symbols.knows(pair.joined, :sound(vowel.0, vowel.1))
}
