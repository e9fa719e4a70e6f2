fn words(transcription: Str) -> List<List<Phone>> {
  var symbols = Symbols()
  _ = symbols.add("t", :sound(0, :consonant))
  _ = symbols.add("a", :sound(1, :vowel))
  _ = symbols.add("ˈ", :stress(:primary))
  _ = symbols.add("ˌ", :stress(:secondary))
  _ = symbols.add(".", :syllable_break)
  read_words(transcription, symbols, Syllabics {})
}

fn breaks(word: Str) -> List<Bool> { words(word)[0].map(phone => phone.follows_break) }

test "spaces separate words" {
  expect words(" ta  at ").map(word => word.map(phone => phone.sound)) == [[0, 1], [1, 0]]
}

test "slashes or brackets may go around the whole, and nowhere else" {
  expect words(each("/ta/", "[ta]", " / ta /\n")) == words("ta")
  expect words(each("/ta", "[ta/", "/ta/ /ta/", "/")) fails :unknown_symbols(_)
}

test "a stress mark goes to the next nucleus alone" {
  stresses = words("ˌtaaˈat")[0].map(phone => phone.stress)
  expect stresses == [:unstressed, :secondary, :unstressed, :primary, :unstressed]
}

test "a dot is a break, and so is a stress mark before a consonant" {
  expect breaks("at.a") == [false, false, true]
  expect breaks("atˈta") == [false, false, true, false]
  expect breaks("atˈa") == [false, false, false]
  expect breaks(each("at.ˈa", "atˈ.a", "at..a.")) == [false, false, true]
}

test "every unknown symbol is reported, with its place" {
  _ = words("/ˈxa t̪ax/") catch error {
    expect error == :unknown_symbols([
      UnknownSymbol { symbol: "x", offset: 3 },
      UnknownSymbol { symbol: "t̪", offset: 6 },
      UnknownSymbol { symbol: "x", offset: 10 },
    ])
    expect "{error}" == `not in the table: “x” (U+0078), “t̪” (U+0074 U+032A), “x” (U+0078)`
    return
  }

  panic("the unknown symbols were accepted")
}

test "a word or a marked syllable needs a nucleus" {
  expect words("ta tt") fails :no_vowel("tt")
  expect words("ta.t") fails :no_vowel("ta.t")
  expect words("ta . ta") fails :no_vowel(".")
}

test "a stress mark is never dropped" {
  expect words("taˈt ta") fails :stray_stress("taˈt")
  expect words("ˈˌta") fails :stray_stress("ˈˌta")
}

test "a transcription with no sounds is refused" {
  expect words(each("", " ", "//", "[ ]")) fails :empty
}

fn complaint_about(transcription: Str) -> Text {
  _ = words(transcription) catch error { return "{error}" }
  "accepted"
}

test complaint_about {
  "/ta ta.t/" => "a syllable of “ta.t” has no vowel or syllabic consonant"
  "[taˌ]"     => "a stress mark in “taˌ” has no syllable of its own"
  ""          => "the transcription is empty"
  "tt taˈ x"  => "not in the table: “x” (U+0078)"
}
