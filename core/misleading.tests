// Sounds are separated by spaces, and a sound's spellings by slashes.
fn spelled(sounds: Str, avoided: Str, anchor: Anchor = :anywhere) -> Text {
  offers: List<List<Text>> = sounds.words().map(sound => sound.split('/').map(one => "{one}"))
  Avoider(avoided.words().map(letters => Misleading { letters, anchor })).choose(offers).join("")
}

test "the first spellings are used if they don't mislead" {
  expect spelled("g/gh a/ah t", "ge") == "gat"
}

test "a sequence across several sounds is avoided, by the last one that can" {
  expect spelled("g/gh e/eh t", "ge") == "ghet"
  expect spelled("g/gh e/eh t", "get") == "geht"
}

test "avoiding one sequence doesn't bring in another" {
  expect spelled("g/gh y/igh", "gy gi hy") == "ghigh"
}

test "an anchored sequence only misleads at its edge" {
  expect spelled("s/ss a s/ss", "as", :end) == "sass"
  expect spelled("a s/ss t", "as", :end) == "ast"
  expect spelled("a/u b a/u", "a", :start) == "uba"
  expect spelled("b ow/ou", "bow", :whole) == "bou"
  expect spelled("b ow/ou t", "bow", :whole) == "bowt"
}

test "a sequence that can't be avoided doesn't excuse one that can" {
  expect spelled("g/gh e t h", "ge th") == "gheth"
}

test "a syllable with too many combinations to try is still spelled" {
  expect spelled("a/b ".repeat(500) + "c", "ab ac") == "b".repeat(500) + "c"
}

// So few letters make sequences overlap each other and span sounds.
type Letters = a | b | aa | ab | ba | bb | aba | abb | baab
type Offer = List<Letters> where 1 <= it.size <= 3
type Offers = List<Offer> where it.size <= 5
type Listed = List<(Letters, Anchor)> where it.size <= 6

fn occurrences(syllable: Str, sequences: [Misleading]) -> Int {
  var count = 0
  for sequence in Set.of(sequences) {
    for at in 0..syllable.size {
      rest = syllable[at..].strip_prefix(sequence.letters) else continue
      if sequence.anchor is :start | :whole and at > 0 { continue }
      if sequence.anchor is :end | :whole and not rest.is_empty() { continue }
      count += 1
    }
  }

  count
}

test "the choice is the first best of all combinations" (drawn: Offers, listed: Listed) {
  offers = drawn.map(offer => offer.map(letters => "{letters.name}"))
  sequences = listed.map(((letters, anchor)) => Misleading { letters: letters.name, anchor })

  var combinations: List<List<Text>> = [[]]
  for offer in offers {
    combinations = combinations.flat_map(before => offer.map(letters => before + [letters]))
  }

  avoider = Avoider(sequences)
  chosen = avoider.choose(offers)
  expect combinations.min_by(one => occurrences(one.join(""), sequences)) == chosen
  expect avoider.found_in(chosen.join("")).size == occurrences(chosen.join(""), sequences)
}
