import ./tests/helpers { lines_of }

const small_scheme = """
  consonant f | f | f in fan
  consonant n | n | n in no
  consonant t | t | t in tie
  consonant k | k | k in key
  consonant h | h | h in high
  consonant ɡ g | g gh | g in go
  vowel ə | uh | a in about
  vowel y | ü | ü in über
  short_vowel ɛ | e | e in bed
  short_vowel ɪ | i:closed ih | i in sit
  short_vowel ʌ | uh | u in cup
  syllabic_consonant n̩ | uhn | on in button
  misleading ge:start th
  """

fn respelled(text: Str) -> Respelling { Respeller(Scheme.parse(small_scheme)).respell(text) }

test "syllables are hyphenated, with the stressed one in capitals" {
  expect respelled(each("/fəˈnɛtɪk/", "fənˈɛtɪk", "[fə.ˈnɛ.tɪk]")).text == "fuh-NET-ik"
  expect respelled("ˈkɪtn̩ ˈfy").text == "KIT-uhn FÜ"
}

test "only a marked primary stress is in capitals" {
  expect respelled("ˌkɪnəˈtɛk").text == "kin-uh-TEK"
  expect respelled("nɛt").text == "net"
  expect respelled("ˈfɪfˈtyn").text == "FIF-TÜN"
}

test "consonants between a dot and a stress mark are refused, as those between two dots are" {
  word = each("əˈt.ə", "kɪˈtn.ɪk", "ə.kˈtə", "ˈkɪt.nˌhɛt")
  expect respelled(word) fails TranscriptionError.no_vowel(_)
}

test "a stress mark may follow a syllable's first consonants, or a word's" {
  expect respelled("ə.tˈə").text == "uh-TUH"
  expect respelled("kˈtə").text == "KTUH"
}

test "slashes are sounds if the table lists one, and square brackets still go around them" {
  respeller = Respeller(Scheme.parse("consonant / | tsk | a click\nvowel a | ah | a in spa"))
  expect respeller.respell(each("/a/", "[/a/]")).text == "tskahtsk"
  expect respeller.respell("[a]").text == "ah"
  expect respeller.respell("//a//").text == "tsktskahtsktsk"
  expect respeller.respell("/a").text == "tskah"
}

test "a scheme of one's own may pair two vowels" {
  scheme = """
    consonant  t   | t  | t in tie
    vowel      i   | ee | ee in see
    vowel      a   | ah | a in spa
    vowel      i͡a  | ya | ya in yard
    vowel_pair i a | i͡a
    """
  respeller = Respeller(Scheme.parse(scheme))
  expect respeller.respell("/ˈtiata tia ˈtatia ˈti.a/").text == "TYA-tah tya TAH-tee-ah TEE-ah"
}

test "the vowel that a pair becomes isn't paired again" {
  respeller = Respeller(Scheme.parse("{small_scheme}\nvowel_pair ɪ ə | y\nvowel_pair y ə | ɛ"))
  expect respeller.respell("ˈɪəə ˈyə").text == "Ü-uh E"
}

test "a scheme of one's own may pair a vowel with a consonant, and a sound is in one pair at most" {
  pairs = "vowel_pair ɪ ə | y\ncoda_pair ə h | ʌ\ncoda_pair y h | ɛ\ncoda_pair ʌ t | ɪ"
  respeller = Respeller(Scheme.parse("{small_scheme}\n{pairs}"))
  expect respeller.respell("ˈnyh ˈnyhtə ˈnyhə").text == "NE NET-uh NÜ-huh"
  expect respeller.respell("ˈɪəh ˈəht").text == "ÜH UHT"
}

test "a spelling suits its position" { expect respelled("kɪˈnɛtɪk").text == "kih-NET-ik" }

test "a misleading sequence is avoided, or else named" {
  expect respelled("ˈgɛt").text == "GHET"
  expect respelled("ˈgɛt").words[0][0].misleading == []
  expect respelled("ˈgɛth").words[0][0].misleading == [Misleading { letters: "th" }]
}

test "a hyphen breaks up a sequence" {
  respelling = respelled("ˈnɛthɪk")
  expect respelling.text == "NET-hik"
  expect respelling.words[0].all(syllable => syllable.misleading.is_empty())
}

test "an unknown symbol gives no respelling" {
  expect respelled("nɛx") fails :unknown_symbols([UnknownSymbol { symbol: "x", offset: 3 }])
}

test "the key has each spelling that's used, once, in order of first use" {
  expect lines_of(respelled("kɪˈnɛtɪk").key)
    == ["k: k in key", "ih: i in sit", "n: n in no", "e: e in bed", "t: t in tie", "i: i in sit"]
}

test "the key covers every word" {
  expect lines_of(respelled("nɛt tɛn hə").key)
    == ["n: n in no", "e: e in bed", "t: t in tie", "h: h in high", "uh: a in about"]
}

test "two sounds with the same spelling get a line each" {
  expect lines_of(respelled("ˈʌnə").key) == ["uh: u in cup", "n: n in no", "uh: a in about"]
}

test "a sound has one line, whichever of its symbols was written" {
  expect respelled("gə ɡə").key.map(line => line.symbol) == ["ɡ", "ə"]
}

test "a combined key covers several respellings, sorted by spelling" {
  key = combined_key([respelled("ˈgɛt"), respelled("ˈɛɡ")])
  expect key.map(line => line.letters) == ["e", "g", "gh", "t"]
  expect combined_key([]).is_empty()
}

test "a combined key has both sounds that share a spelling, in order of their symbols" {
  glossary = each("ʌ ə", "ə ʌ", "ʌə ʌ ə").words().map(word => respelled(word))
  expect lines_of(combined_key(glossary)) == ["uh: a in about", "uh: u in cup"]
}
