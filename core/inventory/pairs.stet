// Checks a scheme's vowel pairs and coda pairs.

part of inventory

// The second sound is a vowel in a vowel pair, and a plain consonant in a coda pair.
type PairKind = vowel_pair | coda_pair

// A pair of either kind, by the symbols that the scheme gives for it.
type Pair { kind: PairKind, first: Text, second: Text, joined: Text }

fn pairs_of(scheme: Scheme, symbols: Symbols) -> Pairs {
  claim if succeeds { has_pairs(result, pairs_in(scheme), symbols) }

  listed = listed_pairs(scheme)
  var pairs = Pairs {}
  for at, pair in listed {
    invariant has_pairs(pairs, listed[..at], symbols)

    (first, _) = vowel_of(pair.first, symbols)
    second = match pair.kind {
      :vowel_pair => vowel_of(pair.second, symbols).0
      :coda_pair => consonant_of(pair.second, symbols)
    }

    joined = vowel_of(pair.joined, symbols)
    if pairs.vowels.get_or_insert((first, second), joined) != joined {
      fail SchemeError.duplicate_symbol("{pair.first} {pair.second}")
    }
  }

  pairs
}

fn listed_pairs(scheme: Scheme) -> List<Pair> {
  claim result == pairs_in(scheme)

  var listed = List<Pair>()
  for VowelPair { first, second, joined } in scheme.vowel_pairs {
    listed.push(Pair { kind: :vowel_pair, first, second, joined })
  }

  for CodaPair { vowel, consonant, joined } in scheme.coda_pairs {
    listed.push(Pair { kind: :coda_pair, first: vowel, second: consonant, joined })
  }

  listed
}

// This is a check on `listed_pairs`, so it has to stay apart from it.
spec fn pairs_in(scheme: Scheme) -> [Pair] {
  vowel_pairs = scheme.vowel_pairs.map(one => Pair {
    kind: :vowel_pair,
    first: one.first,
    second: one.second,
    joined: one.joined,
  })

  coda_pairs = scheme.coda_pairs.map(one => Pair {
    kind: :coda_pair,
    first: one.vowel,
    second: one.consonant,
    joined: one.joined,
  })

  vowel_pairs + coda_pairs
}

// These pairs are joined, and no others.
spec fn has_pairs(pairs: Pairs, listed: [Pair], symbols: Symbols) -> Bool {
  (every pair in listed {
    any sounds: (Size, Size) {
      pairs.vowels.get(sounds) is some(vowel) and is_pair(pair, sounds, vowel, symbols)
    }
  })
    and every sounds, vowel in pairs.vowels {
      any pair in listed { is_pair(pair, sounds, vowel, symbols) }
    }
}

spec fn is_pair(pair: Pair, sounds: (Size, Size), vowel: (Size, Kind), symbols: Symbols) -> Bool {
  is_second = match pair.kind {
    :vowel_pair => is_vowel(pair.second, sounds.1, symbols)
    :coda_pair => symbols.knows(pair.second, :sound(sounds.1, :consonant))
  }

  is_vowel(pair.first, sounds.0, symbols)
    and is_second
    and vowel.1 is :vowel | :short_vowel
    and symbols.knows(pair.joined, :sound(vowel.0, vowel.1))
}
