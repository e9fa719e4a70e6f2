const small_scheme = """
  consonant f | f | f in fan
  consonant n | n | n in no
  consonant t | t | t in tie
  consonant k | k | k in key
  consonant h | h | h in high
  consonant ɡ g | g gh | g in go
  vowel ə | uh | a in about
  vowel y | ü | ü in über
  short_vowel ɛ | e | e in bed
  short_vowel ɪ | i:closed ih | i in sit
  syllabic_consonant n̩ | uhn | on in button
  misleading ge:start th
  """

fn respelled(text: Str) -> Respelling { Respeller(Scheme.parse(small_scheme)).respell(text) }

test "syllables are hyphenated, with the stressed one in capitals" {
  expect respelled(each("/fəˈnɛtɪk/", "fənˈɛtɪk", "[fə.ˈnɛ.tɪk]")).text == "fuh-NET-ik"
  expect respelled("ˈkɪtn̩ ˈfy").text == "KIT-uhn FÜ"
}

test "only a marked primary stress is in capitals" {
  expect respelled("ˌkɪnəˈtɛk").text == "kin-uh-TEK"
  expect respelled("nɛt").text == "net"
  expect respelled("ˈfɪfˈtyn").text == "FIF-TÜN"
}

test "a spelling suits its position" { expect respelled("kɪˈnɛtɪk").text == "kih-NET-ik" }

test "a misleading sequence is avoided, or else named" {
  expect respelled("ˈgɛt").text == "GHET"
  expect respelled("ˈgɛt").words[0][0].misleading == []
  expect respelled("ˈgɛth").words[0][0].misleading == [Misleading { letters: "th" }]
}

test "a hyphen breaks up a sequence" {
  respelling = respelled("ˈnɛthɪk")
  expect respelling.text == "NET-hik"
  expect respelling.words[0].all(syllable => syllable.misleading.is_empty())
}

test "an unknown symbol gives no respelling" {
  expect respelled("nɛx") fails :unknown_symbols([UnknownSymbol { symbol: "x", offset: 3 }])
}

test "the key has each spelling that's used, once, in order of first use" {
  expect respelled("kɪˈnɛtɪk").key.map(entry => "{entry}")
    == ["k: k in key", "ih: i in sit", "n: n in no", "e: e in bed", "t: t in tie", "i: i in sit"]
}

test "a combined key covers several respellings, sorted by spelling" {
  key = combined_key([respelled("ˈgɛt"), respelled("ˈɛɡ")])
  expect key.map(entry => entry.letters) == ["e", "g", "gh", "t"]
  expect combined_key([]).is_empty()
}
