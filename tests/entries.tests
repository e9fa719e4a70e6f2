// Respells entries as dictionaries print them.

import respell { Entry, EntryError, Respeller, Scheme, UnknownSymbol }
import ./helpers { english_with, lines_of }

fn entry(text: Str) -> Entry { Respeller(respell.english()).respell_entry(text) }

// Each unknown symbol, and its offset.
fn unknown_in(text: Str) -> List<(Text, Size)> {
  _ = entry(text) catch EntryError(:unknown_symbols(found)) {
    return found.map(one => (one.symbol, one.offset))
  }

  []
}

// An entry's text, or why it's refused, with any lines added to the English scheme.
fn answer_to(text: Str, lines: Str = "") -> Text {
  respeller = english_with(lines)
  respeller.respell_entry(text).text catch error { "{error}" }
}

test "variants are joined by or, and share a key in order of first use" {
  either = entry(each("/ˈiːðər/, /ˈaɪðər/", "/ˈiːðər; ˈaɪðər/", "ˈiːðər, ˈaɪðər"))
  expect either.text == "EE-dher or EYE-dher"
  expect either.readings.map(reading => reading.text) == ["EE-dher", "EYE-dher"]
  expect lines_of(either.key)
    == ["ee: ee in see", "dh: th in this", "er: er in letter", "eye: i in time"]
}

test "brackets go around the whole entry or around its variants" {
  text = each(" [ i, u; ə ] ", "[i], /u/; [ə]", "/i/, u, (/ə/)", "/i/, u, /ə/", "i,\u{a0}/u/,\nə")
  expect answer_to(text) == "ee or oo or uh"
}

test "any other bracket is an unknown symbol" {
  expect unknown_in("[/i/, /u/]") == [("/", 1), ("/", 3), ("/", 6), ("/", 8)]
  expect unknown_in("/i/, u/") == [("/", 6)]
  expect unknown_in("/i, /u/") == [("/", 0)]
  expect unknown_in("/i, u]") == [("/", 0), ("]", 5)]
}

test "a reading with the text of an earlier one is left out, and so are its lines of the key" {
  button = entry("/ˈbʌtən/, /ˈbʌtn̩/")
  expect button.text == "BUT-uhn"
  expect lines_of(button.key)
    == ["b: b in bed", "u: u in cup", "t: t in top", "uh: a in about", "n: n in net"]
  expect answer_to("i, u, iː, ˈi") == "ee or oo or EE"
}

test "an entry's unmarked consonants are syllabic as a transcription's are" {
  text = each("/ˈteɪbl/", "/ˈteɪ.bl/", "/ˈpeɪʃnt/", "/ˈwɪmbldən/", "/ˈbʌtnˌhoʊl/", "/ˈhɪmnl/")
  plain = Respeller(respell.english()).respell(text)
  expect entry(text) == Entry { text: plain.text, key: plain.key, readings: [plain] }
}

test "a glossary's entries have one key" {
  glossary = [entry("/ˈiːðər, ˈaɪðər/"), entry("/ˈðiː/")]
  key = respell.combined_key(glossary.flat_map(one => one.readings))
  expect key.map(line => line.letters) == ["dh", "ee", "er", "eye"]
}

test "a comma or semicolon with no space after it is an unknown symbol" {
  expect unknown_in("/ˈʃeɪk,spɪə/") == [(",", 9)]
  expect unknown_in("/i;/") == [(";", 2)]
}

test "every unknown symbol is reported with its place in the entry, before any other fault" {
  expect unknown_in("/ˈiːðər, ˈaɪ-/") == [("-", 18)]
  expect unknown_in("t, , ɾa, aɾ") == [("ɾ", 5), ("ɾ", 11)]
}

test "an empty or refused variant refuses the entry" {
  expect entry(each("", "//", ", i", "/; i/")) fails :empty_variant(0)
  expect entry(each("i, , u", "i, ", "i, //")) fails :empty_variant(3)
  expect entry("/i, , u/") fails :empty_variant(4)
  expect entry("/i, st, uˈ/") fails :refused_variant(4, :no_vowel("st"))
}

test answer_to {
  "i()"     => "the parentheses at byte 1 are empty"
  "i(t(s))" => "the parenthesis at byte 3 is inside another pair"
  "i)"      => "the parenthesis at byte 1 has no match in its variant"
  "/i, ɾa/" => "not in the table: “ɾ” (U+027E) at byte 4"
  "i, , u"  => "the variant at byte 3 is empty"
  "i, uˈ"   => "in the variant at byte 3, a stress mark in “uˈ” has no syllable of its own"
}

test "a comma or semicolon that's listed on its own is no separator" {
  expect answer_to("i, u; ə", "consonant , | q | q") == "eeq oo or uh"
  expect answer_to("it, ut,u", "consonant t, | q | q") == "eet or oo-qoo"
  expect answer_to("/i, u/", "consonant / | q | q") == "qee or ooq"
}

test "a variant is read with all of its optional parts, and then with none" {
  expect answer_to("/ˈlɛtə(r)/") == "LET-er or LET-uh"
  expect answer_to("/ˈkɑː(r)l/") == "KARL or KAHL"
  expect answer_to(each("/ˈn(j)uːz/, /ˈnuːs/", "/'n(j)u:z/, /ˈnuːs/")) == "NYOOZ or NOOZ or NOOSS"
  expect answer_to("/ˈn(j)uːtə(r)/") == "NYOO-ter or NOO-tuh"
  expect answer_to("/(ðə) ˈheɪɡ/") == "dhuh HAYG or HAYG"
  expect answer_to("/ˈaɪs( )ˌkriːm/") == "EYESS kreem or EYESS-kreem"
}

test "the short reading keeps a vowel that a loose consonant follows" {
  expect answer_to("/ˈhɛl(ə)n/") == "HEL-uhn"
  expect answer_to("/ˈfæm(ɪ)li/") == "FAM-ih-lee or FAM-lee"
  expect answer_to("/ˈsɛv(ə)r(ə)l/") == "SEV-er-uhl or SEV-ruhl"
  expect answer_to("/ˈpæt(ər)n, ˈhɛl(ɪ)n.ə/") == "PAT-ern or HEL-in-uh"
}

test "a consonant isn't loose before one that's read as syllabic" {
  expect answer_to("/ˈneɪʃ(ə)nl/") == "NAY-shuh-nuhl or NAYSH-nuhl"
}

test "it keeps no other part" {
  expect answer_to("/ˈhɛl(əs)n/") == "HEL-uh-suhn or HELN"
  expect answer_to("/ˈhɛl(ɪə)n/") == "HEL-ih-uhn or HELN"
  expect answer_to("/ˈhɛl(n̩)m/") == "HEL-uhnm or HELM"
  expect answer_to("/ˈhɛl(ə)t/") == "HEL-uht or HELT"
  expect answer_to(each("/ˈhɛl(ə).nti/", "/ˈhɛl(ə)ˌnti/")) == "HEL-uhn-tee or HELN-tee"
}

test "a short reading is left out if it's refused, or has the text of an earlier reading" {
  expect answer_to("/ˈhɪs.t(ə)r.i/") == "HISS-ter-ee"
  expect answer_to("/(ˈiː)/, /ˈb(u)ːt/") == "EE or BOOT"
  expect answer_to("/ˈbɪə(r)/") == "BEER"
  expect answer_to("/ˈlɛtə, ˈlɛtə(r)/") == "LET-uh or LET-er"
}

test "an unknown symbol in an optional part is reported, even if the parentheses are wrong" {
  expect unknown_in("/ˈbʌ(ʔ)n/, /ˈbʌɾn/") == [("ʔ", 7), ("ɾ", 20)]
  expect unknown_in("i(), ((ʔ") == [("ʔ", 7)]
  expect unknown_in("ʔi(t)") == [("ʔ", 0)]
  expect unknown_in("bl(\u{329})") == [("(\u{329}", 2)]
}

test "parentheses can't be empty, nested or unmatched within a variant" {
  expect entry("/ˈlɛtə(r/") fails :unmatched_parenthesis(9)
  expect entry("i, ut)") fails :unmatched_parenthesis(5)
  expect entry("i(t, u)") fails :unmatched_parenthesis(1)
  expect entry("i, u()") fails :empty_parentheses(4)
  expect entry("i, u((t))") fails :nested_parenthesis(5)
  expect entry("st, , u(") fails :unmatched_parenthesis(7)
}

test "a refused full reading refuses the entry, even if the short one would do" {
  expect entry("/i(.t)/") fails :refused_variant(0, :no_vowel("i.t"))
}

test "listing either parenthesis on its own turns off optional parts" {
  clicks = Respeller(Scheme.parse("consonant ( | tsk | a click\nvowel a | ah | a in spa"))
  expect clicks.respell_entry("(a, a").text == "tskah or ah"
  expect clicks.respell_entry("(a)") fails :unknown_symbols([
    UnknownSymbol { symbol: ")", offset: 2 },
  ])
  expect answer_to("i(t)", "consonant ) | q | q") == "not in the table: “(” (U+0028) at byte 1"
  expect answer_to("i(t)", "consonant (t) | q | q") == "eet or ee"
}

test "the English scheme's stand-ins are read as their text" {
  expect answer_to("/ˈlet̬.əʳ/") == "LET-er or LET-uh"
  expect answer_to("/'bi:t/") == "BEET"
  expect answer_to("/ˈteɪ.bᵊl/") == "TAY-buhl"
  expect answer_to("/ˈhɪs.tᵊr.i/") == "HISS-ter-ee"
  expect respell.english().stand_ins.map(one => "{one.character} {one.text}")
    == ["ᵊ (ə)", "ʳ (r)", "' ˈ", ": ː", "t̬ t"]
}

test "a plain transcription has no variants, optional parts or stand-ins" {
  text = each("/ˈlɛtə(r)/", "/ˈlet̬.əʳ/", "/ˈkɑː(r)l/", "/'bi:t/", "/ˈiːðər, ˈaɪðər/")
  expect Respeller(respell.english()).respell(text) fails :unknown_symbols(_)
}

test "a fault in or after a stand-in is reported once, as it was written" {
  expect unknown_in("/'bɪ:d/") == [(":", 5)]
  expect unknown_in("/'ʃeɪk,spɪə/") == [(",", 8)]
  expect unknown_in("t̬ᵊɾ, t̬̪a") == [("ɾ", 6), ("t̬̪", 10)]
  expect answer_to("t!", "stand_in ! | ʔaʔ") == "not in the table: “!” (U+0021) at byte 1"
  expect entry("'lɛt(əʳ)") fails :nested_parenthesis(8)
}

test "a stand-in's text isn't replaced again" {
  expect answer_to("t!", "stand_in ! | i:") == "not in the table: “!” (U+0021) at byte 1"
  expect answer_to("ti!", "stand_in ! | !") == "not in the table: “!” (U+0021) at byte 2"
}

test "a character that's listed on its own is no stand-in" {
  expect answer_to("'bi:t", "consonant ' | q | q") == "qbeet"
  expect answer_to("b:it", "primary_stress :") == "BEET"
  expect answer_to("t'a", "consonant t' | q | q") == "TA"
}

test "a stand-in matches however its accent is encoded" {
  expect answer_to(each("dé", "de\u{301}"), "stand_in é | ˈeɪ") == "DAY"
}

test "a stand-in's text is read as if it were typed" {
  expect answer_to("ˈfɪlm=", "stand_in = | \u{329}") == "FIL-uhm"
  expect answer_to("⟨i, u⟩", "stand_in ⟨ | [\nstand_in ⟩ | ]") == "ee or oo"
  expect answer_to("i ~ u", "stand_in ~ | ;") == "ee or oo"
}

test "a comma that's a stand-in still separates variants" {
  expect answer_to("/'ʃeɪk,spɪə, 'i/", "stand_in , | ˌ") == "SHAYK-speer or EE"
}
