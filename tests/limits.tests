// Shows limits of the English scheme, so that none changes unseen. These aren't the answers that a
// reader would want, except where a cure is applied.

import respell { Respeller }
import ./helpers { said }

test "a consonant before a vowel needs its syllabic mark, even across a stress mark" {
  expect said("/ˌmɪdlˈeɪdʒd/") == "mid-LAYJD"
  expect said("/ˌmɪdl̩ˈeɪdʒd/") == "mid-uhl-AYJD"
}

test "two vowels that look like one symbol need a dot" {
  expect said("/mæˈteəʊ/") == "ma-TAIR-uu"
  expect said("/mæˈte.əʊ/") == "ma-TEH-oh"
  expect said("/ˈdrɔɪŋ/") == "DROYNG"
  expect said("/ˈdrɔ.ɪŋ/") == "DRAW-ing"
}

test "sj doesn't begin a syllable" { expect said("/əˈsjuːm/") == "uhss-YOOM" }

test "a respelling may look like another word or sound" {
  expect said("/ˈθaɪ/") == "THY"
  expect said("/ˈphuːkɛt/") == "PHOO-ket"
}

test "a stressed vowel pair gains an r" { expect said("/ˈkrʊəl/") == "KROORL" }

test "a short reading may be one that nobody says" {
  expect Respeller(respell.english()).respell_entry("/ˈmɒd(ə)rn/").text == "MOD-ern or MODRN"
}

test "a house spelling gives way even where it's the word's own spelling" {
  expect said("/ˈbʊk/", "house_spelling ʊ | oo") == "BUUK"
}
