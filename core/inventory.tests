fn inventory_with(lines: Str) -> Inventory {
  base = """
    consonant t | t | tie
    consonant s | s | sigh
    consonant ts | ts | cats
    vowel a | ah | spa
    """
  Inventory(Scheme.parse("{base}\n{lines}"))
}

test "clusters are read as the table's sounds" {
  onsets = inventory_with("clusters st t.s sts\ncoda_only ts").onsets
  expect onsets == Onsets { clusters: [[1, 0], [0, 1], [1, 2]], coda_only: [2] }
}

test "a cluster is made of consonants, and the first may begin a syllable" {
  cluster = each("sx", "sa", "ˈst", ".", "st")
  expect inventory_with("clusters {cluster}\ncoda_only s") fails :invalid_cluster(_)
  expect inventory_with(each("clusters tx", "clusters ta")) fails :invalid_cluster(_)
  expect inventory_with("syllabic_consonant n̩ | uhn | button\nclusters tn̩") fails :invalid_cluster(
    _
  )
  expect inventory_with("coda_only {each("a", "x", "st")}") fails :not_a_consonant(_)
}

test "a vowel pair is two of the table's vowels, and becomes one of them" {
  other = each("t", "n̩", "x", "aa", "ˈ")
  pair = each("_ a | a", "a _ | a", "a a | _").replace("_", other)
  expect complaint_about("syllabic_consonant n̩ | uhn | button\nvowel_pair {pair}")
    == "“{other}” isn't one of the table's vowels"
}

test "a vowel pair has one meaning, whichever symbols it's written in" {
  lines = "short_vowel i ɪ | i | sit\nvowel_pair i a | a"
  expect inventory_with("{lines}\nvowel_pair ɪ a | a").pairs.vowels.size == 1
  expect inventory_with("{lines}\nvowel_pair ɪ a | i") fails :duplicate_symbol("ɪ a")
}

test "a coda pair is a vowel and a plain consonant, and becomes a vowel" {
  lines = "syllabic_consonant n̩ | uhn | button\ncoda_pair"
  other = each("n̩", "x", "ˈ")
  for pair in ["_ t | a", "a t | _"] {
    for symbol in [other, "t"] {
      expect inventory_with("{lines} {pair.replace("_", symbol)}") fails SchemeError.not_a_vowel(
        symbol
      )
    }
  }

  for symbol in [other, "a"] {
    expect inventory_with("{lines} a {symbol} | a") fails SchemeError.not_a_consonant(symbol)
  }
}

test "a coda pair has one meaning, whichever symbols it's written in" {
  lines = "short_vowel i ɪ | i | sit\ncoda_pair i t | a"
  expect inventory_with("{lines}\ncoda_pair ɪ t | a").pairs.vowels.size == 1
  expect inventory_with("{lines}\ncoda_pair ɪ t | i") fails :duplicate_symbol("ɪ t")
}

const syllabic_lines = "syllabic_consonant s̩ | uhs | psst\nsyllabic_consonant n̩ | uhn | button"

test "a syllabic form and its exceptions are of the table's plain consonants" {
  other = each("a", "s̩", "x", "st", "ˈ")
  line = each("syllabic_form _ | s̩", "never_syllabic_before t _", "never_syllabic_after t _")
  expect complaint_about("{syllabic_lines}\n{line.replace(" _", " {other}")}")
    == "“{other}” isn't one of the table's consonants"
}

test "a consonant has one syllabic form, which is a syllabic consonant" {
  lines = "{syllabic_lines}\nsyllabic_form s | s̩"
  expect inventory_with("{lines}\nsyllabic_form s | s̩").syllabics.forms.size == 1
  expect inventory_with("{lines}\nsyllabic_form s | n̩") fails :duplicate_symbol("s")

  other = each("a", "t", "x")
  expect complaint_about("syllabic_form s | {other}")
    == "“{other}” isn't one of the table's syllabic consonants"
}

test "a stand-in is one character, for one text that isn't empty" {
  expect inventory_with("stand_in é | a\nstand_in e\u{301} | a\nstand_in t | s").stand_ins.size == 2
  expect inventory_with("stand_in é | a\nstand_in e\u{301} | t") fails :duplicate_symbol(_)
  expect inventory_with("stand_in \u{301} | a") fails :invalid_symbol(_)
  expect complaint_about("stand_in xy | a") == "“xy” isn't one character, or stands in for nothing"

  scheme = Scheme { sounds: [], stand_ins: [StandIn { character: "x", text: "" }] }
  expect Inventory(scheme) fails :invalid_stand_in("x")
}

test "a house spelling is for one of the table's sounds" {
  symbol = each("x", "ˈ", "ˌ", ".", "st")
  expect complaint_about("house_spelling {symbol} | x")
    == "“{symbol}” isn't one of the table's sounds"
}

test "a house spelling's letters are accepted just as they would be in the table" {
  kind = each(Kind.all).name
  letters = each("kh", "'", "'h", "u\u{308}", "KH", "k-h", "kh,", "\u{303}", "ℂ")
  expect complaint_about("{kind} x | x | loch\nhouse_spelling x | {letters}")
    == complaint_about("{kind} x | {letters} | loch")
}

test "a house spelling has letters, and no position" {
  letters = each("", "ah:open", "ah:anywhere", "ah:last")
  var scheme = Scheme.parse("vowel a | ah | spa")
  scheme.house_spellings.push(HouseSpelling { symbol: "a", letters })
  expect Inventory(scheme) fails SchemeError.invalid_letters(letters)
}

test "a sound has one house spelling, whichever symbols it's named by and wherever" {
  lines = "house_spelling y | \u{fc}\nvowel y ʏ | ue | über"
  expect inventory_with("{lines}\nhouse_spelling {each("y", "ʏ")} | u\u{308}").house_spellings
    == Map.of_pairs([(Size(4), "\u{fc}")])
  expect complaint_about("{lines}\nhouse_spelling ʏ | ue")
    == "“ʏ” has two different house spellings"
}

test "a house spelling doesn't make up for a position that the table lacks" {
  expect inventory_with(
    "vowel o | o:closed | cot\nhouse_spelling o | oh"
  ) fails :incomplete_spellings("o")
}

test "a symbol has one meaning" {
  expect inventory_with("vowel a | a | cat") fails :duplicate_symbol("a")
  expect inventory_with("syllable_break t") fails :duplicate_symbol("t")
}

test "every mark that a scheme lists has its meaning" {
  symbols = inventory_with("primary_stress ! !!\nsecondary_stress % ,\nsyllable_break - _").symbols
  (marks, meaning) = each(
    ("ˈ ! !!", Meaning.stress(:primary)),
    ("ˌ % ,", Meaning.stress(:secondary)),
    (". - _", Meaning.syllable_break),
  )

  for mark in marks.words() {
    expect symbols.scan(keys_of(mark)).map(token => token.meaning) == [meaning]
  }
}

test "a sound has a symbol that can be matched" {
  expect inventory_with("vowel | o | cot") fails :no_symbol("cot")
  scheme = Scheme {
    sounds: [],
    syllable_break: [each("", "a b", "\u{303}", "\u{903}", "\u{20dd}")],
  }

  expect Inventory(scheme) fails :invalid_symbol(_)
}

test "letters can't be mistaken for stress or a break" {
  letters = each("KH", "kH", "k-h", "kh,", ":anywhere", "\u{303}", "ℂ")
  expect inventory_with("consonant x | {letters} | loch") fails :invalid_letters(_)
  expect inventory_with("misleading {letters}") fails :invalid_letters(_)
}

test "only a consonant may have a spelling with no capitals" {
  expect inventory_with("consonant ʔ | ' | uh-oh").sounds.size == 5
  expect inventory_with("vowel ə | ' | about") fails :no_capitals("'")
}

test "accented letters match however they're encoded" {
  inventory = inventory_with("vowel y | u\u{308} | über\nmisleading {each("\u{fc}", "u\u{308}")}")
  expect inventory.avoider.found_in(inventory.sounds[4].spellings[0].letters).size == 1
}

test "a sound has spellings for just the positions that it can be in" {
  expect inventory_with("vowel o | o:closed | cot") fails :incomplete_spellings("o")
  expect inventory_with("consonant k | | key") fails :incomplete_spellings("k")
  expect inventory_with("vowel o | o:coda oh | go") fails :impossible_position("o", :coda)
}

test "a sound has an example for the key" {
  expect inventory_with("vowel o | oh |") fails :no_example("o")
}

fn complaint_about(lines: Str) -> Text {
  _ = inventory_with(lines) catch error { return "{error}" }
  "accepted"
}

test complaint_about {
  "vowel | o | cot"                     => "the sound with the example “cot” has no symbol"
  "vowel o | oh |"                      => "“o” has no example for the key"
  "syllable_break \u{303}"              => "“\u{303}” is empty, has a space or begins with a diacritic"
  "vowel a | a | cat"                   => "“a” has two meanings"
  "vowel o | OH | go"                   => "“OH” isn't made of lower-case letters and apostrophes"
  "vowel ə | ’ | about"                 => "“’” has no capitals to show that it's stressed"
  "vowel o | o:coda oh | go"            => "“o” is never in position coda"
  "consonant k | k:onset | key"         => "“k” has no spelling for some positions"
  "consonant k | k:onset ck:coda | key" => "accepted"
  "clusters ta"                         => "“ta” isn't consonants that may begin a syllable"
  "coda_only a"                         => "“a” isn't one of the table's consonants"
}
