// Sounds are separated by spaces, and a sound's spellings by slashes. A star marks a house
// spelling.
fn spelled(sounds: Str, avoided: Str, anchor: Anchor = :anywhere) -> Text {
  offers = sounds.words().map(sound => Offer {
    spellings: sound.split('/').map(one => "{one.trim_prefix("*")}"),
    house: sound.split('/').filter_map(one => one.strip_prefix("*")).map(one => "{one}").first(),
  })

  Avoider(avoided.words().map(letters => Misleading { letters, anchor })).choose(offers).join("")
}

test "the first spellings are used if they don't mislead" {
  expect spelled("g/gh a/ah t", "ge") == "gat"
}

test "a sequence across several sounds is avoided, by the last one that can" {
  expect spelled("g/gh e/eh t", "ge") == "ghet"
  expect spelled("g/gh e/eh t", "get") == "geht"
}

test "avoiding one sequence doesn't bring in another" {
  expect spelled("g/gh y/igh", "gy gi hy") == "ghigh"
}

test "an anchored sequence only misleads at its edge" {
  expect spelled("s/ss a s/ss", "as", :end) == "sass"
  expect spelled("a s/ss t", "as", :end) == "ast"
  expect spelled("a/u b a/u", "a", :start) == "uba"
  expect spelled("b ow/ou", "bow", :whole) == "bou"
  expect spelled("b ow/ou t", "bow", :whole) == "bowt"
}

test "a sequence that can't be avoided doesn't excuse one that can" {
  expect spelled("g/gh e t h", "ge th") == "gheth"
}

test "a house spelling gives way only if no other sound can avoid the sequence" {
  expect spelled("g/gh ew/oo", "ge") == "goo"
  expect spelled("g/gh *ew/oo", "ge") == "ghew"
  expect spelled("g *ew/oo", "ge") == "goo"
  expect spelled("g *ew/ee", "ge") == "gew"
}

test "no more house spellings give way than have to" {
  expect spelled("g/gh *ew/oo *s/ss t", "ge wst ost") == "ghewsst"
  expect spelled("*g/gh *ew/oo", "ge") == "goo"
}

test "a syllable with too many combinations to try is still spelled" {
  expect spelled("a/b ".repeat(500) + "c", "ab ac") == "b".repeat(500) + "c"
}

// So few letters make sequences overlap each other and span sounds.
type Letters = a | b | aa | ab | ba | bb | aba | abb | baab
type Spellings = List<Letters> where 1 <= it.size <= 3
type Offers = List<(Spellings, Bool)> where it.size <= 5
type Listed = List<(Letters, Anchor)> where it.size <= 6

fn occurrences(syllable: Str, sequences: [Misleading]) -> Int {
  var count = 0
  for sequence in Set.of(sequences) {
    for at in 0..syllable.size {
      rest = syllable[at..].strip_prefix(sequence.letters) else continue
      if sequence.anchor is :start | :whole and at > 0 { continue }
      if sequence.anchor is :end | :whole and not rest.is_empty() { continue }
      count += 1
    }
  }

  count
}

fn house_count(way: [Text], offers: [Offer]) -> Int {
  List.filled_by(way.size, at => at).count(at => offers[at].house == way[at])
}

test "the choice is the first best of all combinations" (drawn: Offers, listed: Listed) {
  offers = drawn.map(((spellings, has_house)) => Offer {
    spellings: spellings.map(one => "{one.name}"),
    house: if has_house { "{spellings[0].name}" } else { none },
  })

  sequences = listed.map(((letters, anchor)) => Misleading { letters: letters.name, anchor })

  var combinations: List<List<Text>> = [[]]
  for offer in offers {
    combinations =
      combinations.flat_map(before => offer.spellings.map(letters => before + [letters]))
  }

  avoider = Avoider(sequences)
  chosen = avoider.choose(offers)
  expect combinations.min_by(
    one => (occurrences(one.join(""), sequences), -house_count(one, offers))
  ) == chosen
  expect avoider.found_in(chosen.join("")).size == occurrences(chosen.join(""), sequences)
}
