// Checks which unmarked consonants are read as syllabic.

import respell { Respeller, Scheme }
import ./helpers { lines_of, said }

test "a loose l, m or n after a consonant is read as though it were marked" {
  respelling = Respeller(respell.english()).respell(each("/ˈteɪbl/", "/ˈteɪ.bl/", "/ˈteɪbɫ/"))
  expect respelling.text == "TAY-buhl"
  expect lines_of(respelling.key).has("uhl: le in bottle")
  expect said("/ˈpeɪʃnt ˈwɪmbldən ˈrɪðm/") == "PAY-shuhnt WIM-buhl-duhn RIDH-uhm"
}

test "it isn't loose before a vowel, a syllabic consonant, w or j" {
  expect said("/ˈbɒtlɪŋ əplˈaɪ ˈhɪmnl̩ ˈbɒznjə ˈmɪdlweɪt/")
    == "BOT-ling uh-PLY HIM-nuhl BOZ-nyuh MIDL-wayt"
}

test "a break or the word's end leaves it loose, whatever comes next" {
  expect said("/ˈbʌtnˌhoʊl/") == "BUT-uhn-hohl"
  expect said(each("/ˈmɪdl̩weɪt/", "/ˈmɪdlˌweɪt/", "/ˈmɪdl.weɪt/")) == "MID-uhl-wayt"
  expect said("/ˈbɒtl.ɪŋ ˈbɒtl ɪn/") == "BOT-uhl-ing BOT-uhl in"
}

test "it stays plain after a vowel, a syllabic consonant, l, r, w or j" {
  expect said("/ˈfɪlm ˈkɛrn ˈkɛɹn ˈɑːwl ˈɑːjn ˈbʌtn̩m/") == "FILM KAIRN KAIRN AH'WL AH'YN BUT-uhnm"
}

test "the sound before it may be across a dot" {
  expect said("/ˈbʌt.n ˈbʌt.nˌhoʊl/") == "BUT-uhn BUT-uhn-hohl"
  expect said(each("/ˈfɪl.m/", "/ˈtiː.n/")) fails :no_vowel(_)
}

test "it needs an earlier vowel in its word, with no stress mark between" {
  expect said("/mˈbɛki/") == "MBEK-ee"
  expect said("/ə smˈbɛki əˈsmbɛki/") == "uh SMBEK-ee uhsm-BEK-ee"
  expect said("/ə bl/") fails :no_vowel("bl")
}

test "a word is decided from its end" {
  expect said("/ˈhɪmnl ˈneɪʃnl ˈneɪʃn.l/") == "HIM-nuhl NAYSH-nuhl NAY-shuhn-uhl"
}

test "it counts as a syllable when vowels are paired" { expect said("/bɪədl/") == "bih-uh-duhl" }

test "the English scheme has just these forms and exceptions" {
  scheme = respell.english()
  expect scheme.syllabic_forms.map(form => "{form.plain} {form.syllabic}") == ["l l̩", "m m̩", "n n̩"]
  expect scheme.never_syllabic_before == ["w", "j"]
  expect scheme.never_syllabic_after == ["l", "r", "w", "j"]
}

test "a scheme of one's own has its own consonants and exceptions" {
  scheme = """
    consonant          t | t  | t in tie
    consonant          v | v  | v in van
    consonant          r | r  | r in red
    vowel              a | ah | a in spa
    syllabic_consonant r̩ | ur | ur in fur
    syllabic_form r | r̩
    never_syllabic_before v
    never_syllabic_after r
    """
  expect Respeller(Scheme.parse(scheme)).respell("/ˈvatr ˈvatrta ˈvatrva ˈvarr/").text
    == "VAH-tur VAH-tur-tah VAHTR-vah VAHRR"
}
