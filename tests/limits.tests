// The limits of the English scheme that README.md lists, and their cures. Without its cure, none of
// these is the answer that a reader would want.

import respell { Respeller }
import ./helpers { said }

test "a consonant before a vowel needs its syllabic mark, even across a stress mark" {
  expect said("/ˌmɪdlˈeɪdʒd/") == "mid-LAYJD"
  expect said("/ˌmɪdl̩ˈeɪdʒd/") == "mid-uhl-AYJD"
}

test "two vowels that look like one symbol need a dot" {
  expect said("/mæˈteəʊ/") == "ma-TAIR-uu"
  expect said("/mæˈte.əʊ/") == "ma-TEH-oh"
  expect said("/ˈdrɔɪŋ/") == "DROYNG"
  expect said("/ˈdrɔ.ɪŋ/") == "DRAW-ing"
}

test "a diphthong that isn't listed is two vowels" {
  expect said("/ˈtɑɪm/") == "TAH-im"
  expect said("/ˈtaɪm/") == "TIGHM"
}

test "American hero needs its ə" {
  expect said("/ˈhɪroʊ/") == "HIRR-oh"
  expect said("/ˈhɪəroʊ/") == "HEER-oh"
}

test "sj, zj, lj and θj don't begin a syllable, unless they're added" {
  expect said("/əˈsjuːm/") == "uhss-YOOM"
  expect said("/rɪˈzjuːm əˈljuːd ɪnˈθjuːz/") == "riz-YOOM uhl-YOOD inth-YOOZ"
  expect said("/əˈsjuːm/", "clusters sj") == "uh-SYOOM"
}

test "a respelling may look like another word or sound" {
  expect said("/ˈθaɪ/") == "THY"
  expect said("/ˈθaɪ/", "misleading thy:whole") == "THIGH"
  expect said("/ˈtælk/") == "TALK"
  expect said("/ˈphuːkɛt/") == "PHOO-ket"
  expect said("/nɒˈvɛlə/") == "no-VEL-uh"
}

test "a stressed vowel pair gains an r" {
  expect said("/ˈkrʊəl ˈɪən/") == "KROORL EERN"
  expect said("/ˈkrʊ.əl/") == "KRUU-uhl"
}

test "an optional part may give a reading that nobody says" {
  respeller = Respeller(respell.english())
  expect respeller.respell_entry("/ˈmɒd(ə)rn/").text == "MOD-ern or MODRN"
  expect respeller.respell_entry("/ˈlɪt(ə)l̩/").text == "LIT-uh-uhl or LIT-uhl"
}

test "a house spelling gives way even where it's the word's own spelling" {
  expect said("/ˈbʊk/", "house_spelling ʊ | oo") == "BUUK"

  var scheme = respell.english()
  scheme.house_spellings.push(respell.HouseSpelling { symbol: "ʊ", letters: "oo" })
  scheme.misleading.retain(sequence => sequence.letters != "ook")
  expect Respeller(scheme).respell("/ˈbʊk/").text == "BOOK"
}

test "a flap and a glottal stop are unknown, unless they're added" {
  expect said(each("/ˈbʌɾər/", "/ˈbʌʔər/")) fails :unknown_symbols(_)
  expect said("/ˈbʌɾər/", "consonant ɾ | t | tt in butter") == "BUT-er"
}
