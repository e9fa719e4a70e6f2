// Respells entries as dictionaries print them.

import respell { Entry, EntryError, Respeller, Scheme, SpelledSound, UnknownSymbol }

fn entry(text: Str) -> Entry { Respeller(respell.english()).respell_entry(text) }

fn lines_of(key: [SpelledSound]) -> List<Text> { key.map(line => "{line}") }

// Each unknown symbol, and its offset.
fn unknown_in(text: Str) -> List<(Text, Size)> {
  _ = entry(text) catch EntryError(:unknown_symbols(found)) {
    return found.map(one => (one.symbol, one.offset))
  }

  []
}

// What an entry gives, or why it's refused, with these lines added to the English scheme.
fn said_with(lines: Str, text: Str) -> Text {
  var scheme = respell.english()
  added = Scheme.parse(lines)
  scheme.sounds.extend(added.sounds)
  scheme.primary_stress = added.primary_stress
  scheme.stand_ins.extend(added.stand_ins)
  respeller = Respeller(scheme)
  respeller.respell_entry(text).text catch error { "{error}" }
}

fn said(text: Str) -> Text { said_with("", text) }

test "variants are joined by or, and share a key in order of first use" {
  either = entry(each("/ˈiːðər/, /ˈaɪðər/", "/ˈiːðər; ˈaɪðər/", "ˈiːðər, ˈaɪðər"))
  expect either.text == "EE-dher or EYE-dher"
  expect either.readings.map(reading => reading.text) == ["EE-dher", "EYE-dher"]
  expect lines_of(either.key)
    == ["ee: ee in see", "dh: th in this", "er: er in letter", "eye: i in time"]
}

test "brackets go around the whole entry or around its variants" {
  text = each(" [ i, u; ə ] ", "[i], /u/; [ə]", "/i/, u, (/ə/)", "/i/, u, /ə/", "i,\u{a0}/u/,\nə")
  expect said(text) == "ee or oo or uh"
}

test "any other bracket is an unknown symbol" {
  expect unknown_in("[/i/, /u/]") == [("/", 1), ("/", 3), ("/", 6), ("/", 8)]
  expect unknown_in("/i/, u/") == [("/", 6)]
  expect unknown_in("/i, /u/") == [("/", 0)]
  expect unknown_in("/i, u]") == [("/", 0), ("]", 5)]
}

test "a reading with the text of an earlier one is left out, and so are its lines of the key" {
  button = entry("/ˈbʌtən/, /ˈbʌtn̩/")
  expect button.text == "BUT-uhn"
  expect lines_of(button.key)
    == ["b: b in bed", "u: u in cup", "t: t in top", "uh: a in about", "n: n in net"]
  expect said("i, u, iː, ˈi") == "ee or oo or EE"
}

test "an entry's unmarked consonants are syllabic as a transcription's are" {
  text = each("/ˈteɪbl/", "/ˈteɪ.bl/", "/ˈpeɪʃnt/", "/ˈwɪmbldən/", "/ˈbʌtnˌhoʊl/", "/ˈhɪmnl/")
  plain = Respeller(respell.english()).respell(text)
  expect entry(text) == Entry { text: plain.text, key: plain.key, readings: [plain] }
}

test "a glossary's entries have one key" {
  glossary = [entry("/ˈiːðər, ˈaɪðər/"), entry("/ˈðiː/")]
  key = respell.combined_key(glossary.flat_map(one => one.readings))
  expect key.map(line => line.letters) == ["dh", "ee", "er", "eye"]
}

test "a comma or semicolon with no space after it is an unknown symbol" {
  expect unknown_in("/ˈʃeɪk,spɪə/") == [(",", 9)]
  expect unknown_in("/i;/") == [(";", 2)]
}

test "every unknown symbol is reported with its place in the entry, before any other fault" {
  expect unknown_in("/ˈiːðər, ˈaɪ-/") == [("-", 18)]
  expect unknown_in("t, , ɾa, aɾ") == [("ɾ", 5), ("ɾ", 11)]
}

test "an empty or refused variant refuses the entry" {
  expect entry(each("", "//", ", i", "/; i/")) fails :empty_variant(0)
  expect entry(each("i, , u", "i, ", "i, //")) fails :empty_variant(3)
  expect entry("/i, , u/") fails :empty_variant(4)
  expect entry("/i, st, uˈ/") fails :refused_variant(4, :no_vowel("st"))
}

test said {
  "i()"     => "the parentheses at byte 1 are empty"
  "i(t(s))" => "the parenthesis at byte 3 is inside another pair"
  "i)"      => "the parenthesis at byte 1 has no match in its variant"
  "/i, ɾa/" => "not in the table: “ɾ” (U+027E) at byte 4"
  "i, , u"  => "the variant at byte 3 is empty"
  "i, uˈ"   => "in the variant at byte 3, a stress mark in “uˈ” has no syllable of its own"
}

test "a comma or semicolon that's listed on its own is no separator" {
  expect said_with("consonant , | q | q", "i, u; ə") == "eeq oo or uh"
  expect said_with("consonant t, | q | q", "it, ut,u") == "eet or oo-qoo"
  expect said_with("consonant / | q | q", "/i, u/") == "qee or ooq"
}

test "a variant is read with all of its optional parts, and then with none" {
  expect said("/ˈlɛtə(r)/") == "LET-er or LET-uh"
  expect said("/ˈkɑː(r)l/") == "KARL or KAHL"
  expect said(each("/ˈn(j)uːz/, /ˈnuːs/", "/'n(j)u:z/, /ˈnuːs/")) == "NYOOZ or NOOZ or NOOSS"
  expect said("/ˈn(j)uːtə(r)/") == "NYOO-ter or NOO-tuh"
  expect said("/(ðə) ˈheɪɡ/") == "dhuh HAYG or HAYG"
  expect said("/ˈaɪs( )ˌkriːm/") == "EYESS kreem or EYESS-kreem"
}

test "the short reading keeps a vowel that a loose consonant follows" {
  expect said("/ˈhɛl(ə)n/") == "HEL-uhn"
  expect said("/ˈfæm(ɪ)li/") == "FAM-ih-lee or FAM-lee"
  expect said("/ˈsɛv(ə)r(ə)l/") == "SEV-er-uhl or SEV-ruhl"
  expect said("/ˈpæt(ər)n, ˈhɛl(ɪ)n.ə/") == "PAT-ern or HEL-in-uh"
}

test "a consonant isn't loose before one that's read as syllabic" {
  expect said("/ˈneɪʃ(ə)nl/") == "NAY-shuh-nuhl or NAYSH-nuhl"
}

test "it keeps no other part" {
  expect said("/ˈhɛl(əs)n/") == "HEL-uh-suhn or HELN"
  expect said("/ˈhɛl(ɪə)n/") == "HEL-ih-uhn or HELN"
  expect said("/ˈhɛl(n̩)m/") == "HEL-uhnm or HELM"
  expect said("/ˈhɛl(ə)t/") == "HEL-uht or HELT"
  expect said(each("/ˈhɛl(ə).nti/", "/ˈhɛl(ə)ˌnti/")) == "HEL-uhn-tee or HELN-tee"
}

test "a short reading is left out if it's refused, or has the text of an earlier reading" {
  expect said("/ˈhɪs.t(ə)r.i/") == "HISS-ter-ee"
  expect said("/(ˈiː)/, /ˈb(u)ːt/") == "EE or BOOT"
  expect said("/ˈbɪə(r)/") == "BEER"
  expect said("/ˈlɛtə, ˈlɛtə(r)/") == "LET-uh or LET-er"
}

test "an unknown symbol in an optional part is reported, even if the parentheses are wrong" {
  expect unknown_in("/ˈbʌ(ʔ)n/, /ˈbʌɾn/") == [("ʔ", 7), ("ɾ", 20)]
  expect unknown_in("i(), ((ʔ") == [("ʔ", 7)]
  expect unknown_in("ʔi(t)") == [("ʔ", 0)]
  expect unknown_in("bl(\u{329})") == [("(\u{329}", 2)]
}

test "parentheses can't be empty, nested or unmatched within a variant" {
  expect entry("/ˈlɛtə(r/") fails :unmatched_parenthesis(9)
  expect entry("i, ut)") fails :unmatched_parenthesis(5)
  expect entry("i(t, u)") fails :unmatched_parenthesis(1)
  expect entry("i, u()") fails :empty_parentheses(4)
  expect entry("i, u((t))") fails :nested_parenthesis(5)
  expect entry("st, , u(") fails :unmatched_parenthesis(7)
}

test "a refused full reading refuses the entry, even if the short one would do" {
  expect entry("/i(.t)/") fails :refused_variant(0, :no_vowel("i.t"))
}

test "listing either parenthesis on its own turns off optional parts" {
  clicks = Respeller(Scheme.parse("consonant ( | tsk | a click\nvowel a | ah | a in spa"))
  expect clicks.respell_entry("(a, a").text == "tskah or ah"
  expect clicks.respell_entry("(a)") fails :unknown_symbols([
    UnknownSymbol { symbol: ")", offset: 2 },
  ])
  expect said_with("consonant ) | q | q", "i(t)") == "not in the table: “(” (U+0028) at byte 1"
  expect said_with("consonant (t) | q | q", "i(t)") == "eet or ee"
}

test "the English scheme's stand-ins are read as their text" {
  expect said("/ˈlet̬.əʳ/") == "LET-er or LET-uh"
  expect said("/'bi:t/") == "BEET"
  expect said("/ˈteɪ.bᵊl/") == "TAY-buhl"
  expect said("/ˈhɪs.tᵊr.i/") == "HISS-ter-ee"
  expect respell.english().stand_ins.map(one => "{one.character} {one.text}")
    == ["ᵊ (ə)", "ʳ (r)", "' ˈ", ": ː", "t̬ t"]
}

test "a plain transcription has no variants, optional parts or stand-ins" {
  text = each("/ˈlɛtə(r)/", "/ˈlet̬.əʳ/", "/ˈkɑː(r)l/", "/'bi:t/", "/ˈiːðər, ˈaɪðər/")
  expect Respeller(respell.english()).respell(text) fails :unknown_symbols(_)
}

test "a fault in or after a stand-in is reported once, as it was written" {
  expect unknown_in("/'bɪ:d/") == [(":", 5)]
  expect unknown_in("/'ʃeɪk,spɪə/") == [(",", 8)]
  expect unknown_in("t̬ᵊɾ, t̬̪a") == [("ɾ", 6), ("t̬̪", 10)]
  expect said_with("stand_in ! | ʔaʔ", "t!") == "not in the table: “!” (U+0021) at byte 1"
  expect entry("'lɛt(əʳ)") fails :nested_parenthesis(8)
}

test "a stand-in's text isn't replaced again" {
  expect said_with("stand_in ! | i:", "t!") == "not in the table: “!” (U+0021) at byte 1"
  expect said_with("stand_in ! | !", "ti!") == "not in the table: “!” (U+0021) at byte 2"
}

test "a character that's listed on its own is no stand-in" {
  expect said_with("consonant ' | q | q", "'bi:t") == "qbeet"
  expect said_with("primary_stress :", "b:it") == "BEET"
  expect said_with("consonant t' | q | q", "t'a") == "TA"
}

test "a stand-in matches however its accent is encoded" {
  expect said_with("stand_in é | ˈeɪ", each("dé", "de\u{301}")) == "DAY"
}

test "a stand-in's text is read as if it were typed" {
  expect said_with("stand_in = | \u{329}", "ˈfɪlm=") == "FIL-uhm"
  expect said_with("stand_in ⟨ | [\nstand_in ⟩ | ]", "⟨i, u⟩") == "ee or oo"
  expect said_with("stand_in ~ | ;", "i ~ u") == "ee or oo"
}

test "a comma that's a stand-in still separates variants" {
  expect said_with("stand_in , | ˌ", "/'ʃeɪk,spɪə, 'i/") == "SHAYK-speer or EE"
}
