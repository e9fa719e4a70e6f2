// Adds house spellings to the English scheme.

import respell { HouseSpelling, Respeller, Scheme, SchemeError }
import ./helpers { english_with, lines_of, said }

test "the English scheme has none, and a program can add one" {
  var scheme = respell.english()
  expect scheme.house_spellings.is_empty()
  expect Respeller(scheme).respell("/ˈliːvaɪ/").text == "LEE-vy"

  scheme.house_spellings.push(HouseSpelling { symbol: "aɪ", letters: "igh" })
  expect Respeller(scheme).respell("/ˈliːvaɪ/").text == "LEE-vigh"
}

test "a house spelling is used in every position, whichever symbols name its sound" {
  respeller = english_with(each("house_spelling aɪ | igh", "house_spelling ʌɪ | igh"))
  levi = respeller.respell("/ˈliːvaɪ/")
  expect levi.text == "LEE-vigh"
  expect lines_of(levi.key) == ["l: l in leg", "ee: ee in see", "v: v in van", "igh: i in time"]
  expect respeller.respell("/ˈsaɪnaɪ/").text == "SIGH-nigh"
  expect respeller.respell("/ˈaɪzək/").text == "IGH-zuhk"
  expect respeller.respell("/ˈtrʌɪ/").text == "TRIGH"
  expect respeller.respell("/fəˈnɛtɪk/").text == "fuh-NET-ik"
}

test "an entry uses them, and leaves out a reading that they make the same as an earlier one" {
  respeller = english_with("house_spelling aɪ | igh\nhouse_spelling ð | th")
  expect respeller.respell_entry("/ˈiːðər/, /ˈaɪðər/").text == "EE-ther or IGH-ther"

  booth = respeller.respell_entry("/ˈbuːð, ˈbuːθ/")
  expect booth.text == "BOOTH"
  expect lines_of(booth.key) == ["b: b in bed", "oo: oo in moon", "th: th in this"]
}

test "the same one may be given twice" {
  again = each("", "house_spelling tʃ | ch", "house_spelling ʧ | ch")
  respeller = english_with("house_spelling ʧ | ch\n{again}")
  expect respeller.respell("/ˈmætʃ/").text == "MACH"
  expect respeller.respell("/ˈtʃɪn/").text == "CHIN"
}

test "the vowel that a pair becomes has its own, and so has a consonant that's read as syllabic" {
  respeller = english_with("house_spelling l̩ | el\nhouse_spelling ɪər | ear")
  bottle = respeller.respell("/ˈteɪbl/")
  expect bottle.text == "TAY-bel"
  expect lines_of(bottle.key).has("el: le in bottle")
  expect respeller.respell(each("/ˈbɪəd/", "/ˈbɪrd/")).text == "BEARD"
  expect respeller.respell("/ˈteɪbəl/").text == "TAY-buhl"
  expect said(
    "/ˈteɪbl ˈbɪəd ˈlɪvə/",
    "house_spelling l | ll\nhouse_spelling ɪ | y\nhouse_spelling ə | a",
  ) == "TAY-buhl BEERD LLYV-a"
}

test "a scheme is refused for a wrong one, naming its symbol or its letters" {
  expect english_with("house_spelling ʔ | t") fails SchemeError.not_a_sound("ʔ")
  expect english_with("house_spelling ˈ | x") fails SchemeError.not_a_sound("ˈ")
  expect english_with("house_spelling ɪə | ear") fails SchemeError.not_a_sound("ɪə")
  expect english_with("house_spelling aɪ | IGH") fails SchemeError.invalid_letters("IGH")
  expect english_with("house_spelling aɪ | i-e") fails SchemeError.invalid_letters("i-e")
  expect english_with("house_spelling aɪ | igh:open") fails SchemeError.invalid_letters("igh:open")
  expect english_with("house_spelling aɪ | '") fails SchemeError.no_capitals("'")

  lines = "house_spelling aɪ | igh\nhouse_spelling ʌɪ | y"
  expect english_with(lines) fails SchemeError.two_house_spellings("ʌɪ")
}

test "a house spelling gives way in just the syllables where the table avoids a sequence" {
  respelling = english_with("house_spelling ɡ | g").respell("/ˈɡɪvɡoʊ/")
  expect respelling.text == "GHIV-goh"
  expect lines_of(respelling.key).filter(line => line.starts_with("g"))
    == ["gh: g in go", "g: g in go"]
  expect said("/ˈtaɪm ˈjaɪ/", "house_spelling aɪ | y") == "TYM YIGH"
}

test "a combined key has both the house spelling and the one that it gave way to" {
  respeller = english_with("house_spelling ɡ | g")
  key = respell.combined_key([respeller.respell("/ˈɡoʊ/"), respeller.respell("/ˈɡɪv/")])
  expect lines_of(key) == ["g: g in go", "gh: g in go", "i: i in sit", "oh: o in go", "v: v in van"]
}

test "it stays if another sound can avoid the sequence" {
  expect said("/ˈɡaɪ/", "house_spelling aɪ | igh") == "GHIGH"
  expect said("/ˈɡuː/", "house_spelling uː | ew") == "GHEW"
  expect said("/ˈɡuːs/", "house_spelling uː | ew\nhouse_spelling s | s") == "GHEWSS"
}

test "it stays if the table can't avoid the sequence either, and the result names it" {
  scheme = """
    consonant g | g  | g in go
    vowel     i | ee | ee in see
    misleading ge gi
    house_spelling i | i
    """
  respelling = Respeller(Scheme.parse(scheme)).respell("ˈgi")
  expect respelling.text == "GI"
  expect respelling.words[0][0].misleading.map(sequence => sequence.letters) == ["gi"]
}

test "it's used where the misleading list no longer objects" {
  var scheme = respell.english()
  scheme.house_spellings.push(HouseSpelling { symbol: "ɡ", letters: "g" })
  scheme.misleading.retain(sequence => sequence.letters != "gi")
  expect Respeller(scheme).respell("/ˈɡɪv/").text == "GIV"
}

test "a scheme's own line may stand before its sound or after it" {
  sound = "vowel aɪ | y | i in time"
  line = "house_spelling aɪ | igh"
  scheme = Scheme.parse(each("{line}\n{sound}", "{sound}\n{line}"))
  expect Respeller(scheme).respell("ˈaɪ").text == "IGH"
}
