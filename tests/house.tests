// Adds house spellings to the English scheme.

import respell { HouseSpelling, Respeller, Scheme, SchemeError, SpelledSound }

// Each of these is what follows the keyword on a line, and they're separated by commas.
fn english_with(spellings: Str) -> Respeller {
  lines = spellings.split(',').map(one => "house_spelling {one}").join("\n")
  var scheme = respell.english()
  scheme.house_spellings.extend(Scheme.parse(lines).house_spellings)
  Respeller(scheme)
}

fn said(spellings: Str, text: Str) -> Text { english_with(spellings).respell(text).text }

fn lines_of(key: [SpelledSound]) -> List<Text> { key.map(line => "{line}") }

test "the English scheme has none, and a program can add one" {
  var scheme = respell.english()
  expect scheme.house_spellings.is_empty()
  expect Respeller(scheme).respell("/ˈliːvaɪ/").text == "LEE-vy"

  scheme.house_spellings.push(HouseSpelling { symbol: "aɪ", letters: "igh" })
  expect Respeller(scheme).respell("/ˈliːvaɪ/").text == "LEE-vigh"
}

test "a house spelling is used in every position, whichever symbols name its sound" {
  respeller = english_with(each("aɪ | igh", "ʌɪ | igh"))
  levi = respeller.respell("/ˈliːvaɪ/")
  expect levi.text == "LEE-vigh"
  expect lines_of(levi.key) == ["l: l in leg", "ee: ee in see", "v: v in van", "igh: i in time"]
  expect respeller.respell("/ˈsaɪnaɪ/").text == "SIGH-nigh"
  expect respeller.respell("/ˈaɪzək/").text == "IGH-zuhk"
  expect respeller.respell("/ˈtrʌɪ/").text == "TRIGH"
  expect respeller.respell("/fəˈnɛtɪk/").text == "fuh-NET-ik"
}

test "an entry uses them, and leaves out a reading that they make the same as an earlier one" {
  respeller = english_with("aɪ | igh, ð | th")
  expect respeller.respell_entry("/ˈiːðər/, /ˈaɪðər/").text == "EE-ther or IGH-ther"

  booth = respeller.respell_entry("/ˈbuːð, ˈbuːθ/")
  expect booth.text == "BOOTH"
  expect lines_of(booth.key) == ["b: b in bed", "oo: oo in moon", "th: th in this"]
}

test "the same one may be given twice" {
  respeller = english_with(each("ʧ | ch", "ʧ | ch, tʃ | ch", "ʧ | ch, ʧ | ch"))
  expect respeller.respell("/ˈmætʃ/").text == "MACH"
  expect respeller.respell("/ˈtʃɪn/").text == "CHIN"
}

test "the vowel that a pair becomes has its own, and so has a consonant that's read as syllabic" {
  respeller = english_with("l̩ | el, ɪər | ear")
  bottle = respeller.respell("/ˈteɪbl/")
  expect bottle.text == "TAY-bel"
  expect lines_of(bottle.key).has("el: le in bottle")
  expect respeller.respell(each("/ˈbɪəd/", "/ˈbɪrd/")).text == "BEARD"
  expect respeller.respell("/ˈteɪbəl/").text == "TAY-buhl"
  expect said("l | ll, ɪ | y, ə | a", "/ˈteɪbl ˈbɪəd ˈlɪvə/") == "TAY-buhl BEERD LLYV-a"
}

test "a scheme is refused for a wrong one, naming its symbol or its letters" {
  expect english_with("ʔ | t") fails SchemeError.not_a_sound("ʔ")
  expect english_with("ˈ | x") fails SchemeError.not_a_sound("ˈ")
  expect english_with("ɪə | ear") fails SchemeError.not_a_sound("ɪə")
  expect english_with("aɪ | IGH") fails SchemeError.invalid_letters("IGH")
  expect english_with("aɪ | i-e") fails SchemeError.invalid_letters("i-e")
  expect english_with("aɪ | igh:open") fails SchemeError.invalid_letters("igh:open")
  expect english_with("aɪ | '") fails SchemeError.no_capitals("'")
  expect english_with("aɪ | igh, ʌɪ | y") fails SchemeError.two_house_spellings("ʌɪ")
}

test "a house spelling gives way in just the syllables where the table avoids a sequence" {
  respelling = english_with("ɡ | g").respell("/ˈɡɪvɡoʊ/")
  expect respelling.text == "GHIV-goh"
  expect lines_of(respelling.key).filter(line => line.starts_with("g"))
    == ["gh: g in go", "g: g in go"]
  expect said("aɪ | y", "/ˈtaɪm ˈjaɪ/") == "TYM YIGH"
}

test "it stays if another sound can avoid the sequence" {
  expect said("aɪ | igh", "/ˈɡaɪ/") == "GHIGH"
  expect said("uː | ew", "/ˈɡuː/") == "GHEW"
  expect said("uː | ew, s | s", "/ˈɡuːs/") == "GHEWSS"
}

test "it stays if the table can't avoid the sequence either, and the result names it" {
  scheme = """
    consonant g | g  | g in go
    vowel     i | ee | ee in see
    misleading ge gi
    house_spelling i | i
    """
  respelling = Respeller(Scheme.parse(scheme)).respell("ˈgi")
  expect respelling.text == "GI"
  expect respelling.words[0][0].misleading.map(sequence => sequence.letters) == ["gi"]
}

test "it's used where the misleading list no longer objects" {
  var scheme = respell.english()
  scheme.house_spellings.push(HouseSpelling { symbol: "ɡ", letters: "g" })
  scheme.misleading.retain(sequence => sequence.letters != "gi")
  expect Respeller(scheme).respell("/ˈɡɪv/").text == "GIV"
}

test "a scheme's own line may stand before its sound or after it" {
  sound = "vowel aɪ | y | i in time"
  line = "house_spelling aɪ | igh"
  scheme = Scheme.parse(each("{line}\n{sound}", "{sound}\n{line}"))
  expect Respeller(scheme).respell("ˈaɪ").text == "IGH"
}
