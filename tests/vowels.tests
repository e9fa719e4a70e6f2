// Checks which vowel pairs and coda pairs are read as one vowel in the English scheme, on examples
// and on words that are written out from known sounds.

import respell { Respeller, Stress }
import ./helpers { lines_of, said }

test "just these vowels are paired" {
  pairs = respell.english().vowel_pairs.map(pair => "{pair.first} {pair.second} | {pair.joined}")
  expect pairs == ["ɪ ə | ɪər", "ʊ ə | ʊər"]

  codas = respell.english().coda_pairs.map(pair => "{pair.vowel} {pair.consonant} | {pair.joined}")
  expect codas == ["ɪ r | ɪər", "ɛ r | ɛər", "ʊ r | ʊər"]
}

test "British ɪə and ʊə are one vowel if they're stressed, or are all the vowels of a word" {
  beard = Respeller(respell.english()).respell(each("/ˈbɪəd/", "/bˈɪəd/"))
  expect beard.text == "BEERD" and beard.words[0].size == 1
  expect lines_of(beard.key) == ["b: b in bed", "eer: eer in deer", "d: d in dog"]
  expect said("/bɪəd/") == "beerd"
  expect said("/ˈkɪə ˈstɑːmə/") == "KEER STAH-muh"
  expect said("/ˈpɪəs ˈtʊə ˈʃeɪkˌspɪə/") == "PEERSS TOOR SHAYK-speer"
}

test "otherwise they stay two vowels, and other vowels keep their ɪ and ə" {
  expect said("/ˈɪndɪə ˈʃeɪkspɪə ˈɪ.ən/") == "IN-dih-uh SHAYK-spih-uh IH-uhn"
  expect said("/ˈreɪdɪəʊ ˈlɪəʊ ˈfaɪə/") == "RAY-dih-oh LIH-oh FY-uh"
}

test "ɪər and ʊər are one vowel whatever their stress, unless a dot keeps the syllable" {
  expect said("/ˈkærɪər ˈreɪndɪər ˈvæljʊər/") == "KARR-eer RAYN-deer VAL-yoor"
  expect said("/ˈkærɪ.ər ˈkæriər ˈvæljʊ.ər/") == "KARR-ih-er KARR-ee-er VAL-yuu-er"
}

// What is written for one or two vowels, the sounds that it is when they're apart, and the one
// vowel that they may be.
table Middle | written: Str | apart: Str | together: Str? {
  near       | "ɪə"         | "ɪ ə"      | "ɪər"
  cure       | "ʊə"         | "ʊ ə"      | "ʊər"
  dotted     | "ɪ.ə"        | "ɪ ə"      | none
  reversed   | "əɪ"         | "ə ɪ"      | none
  radio      | "ɪəʊ"        | "ɪ oʊ"     | none
  fire       | "aɪə"        | "aɪ ə"     | none
  power      | "aʊə"        | "aʊ ə"     | none
  lower      | "əʊə"        | "oʊ ə"     | none
  nurse      | "ɪəː"        | "ɪ ɜː"     | none
  kit        | "ɪ"          | "ɪ"        | none
  button     | "n̩"          | "n̩"        | none
}

// The marks and the consonant before a middle.
table Opening        | written: Str | stress: Stress {
  plain              | "t"          | :unstressed
  dot                | ".t"         | :unstressed
  primary            | "ˈt"         | :primary
  secondary          | "ˌt"         | :secondary
  primary_at_vowel   | "tˈ"         | :primary
  secondary_at_vowel | "tˌ"         | :secondary
}

type Word = List<(Opening, Middle)> where 1 <= it.size <= 3
type Words = List<Word> where 1 <= it.size <= 2

// Each syllable's vowel and stress.
fn expected_of(word: Word) -> List<(Text, Stress)> {
  var expected = List<(Text, Stress)>()
  for (opening, middle) in word {
    if middle.together is some(vowel) and (opening.stress != :unstressed or word.size == 1) {
      expected.push((vowel, opening.stress))
    } else {
      for at, vowel in middle.apart.words().list() {
        expected.push((vowel, if at == 0 { opening.stress } else { :unstressed }))
      }
    }
  }

  expected
}

fn syllables_of(text: Str) -> List<List<(Text, Stress)>> {
  Respeller(respell.english()).respell(text).words.map(word => word.map(syllable => {
    vowels = syllable.sounds.filter(sound => sound.kind != :consonant).map(sound => sound.symbol)
    (vowels.join(" "), syllable.stress)
  }))
}

test "a word has a syllable for each vowel that's said, with its stress" (words: Words) {
  written =
    words.map(word => word.map(((opening, middle)) => "{opening.written}{middle.written}").join(""))
  expect syllables_of(written.join(" ")) == words.map(expected_of)
}

test "any mark between the two keeps them apart" {
  text = "{each("", "ˈ", "ˌ")}t{each("ɪ", "ʊ")}{each(".", "ˈ", "ˌ", ".ˈ", "ˌ.")}ə"
  expect syllables_of(text)[0].size == 2
}

test "American ɪr, ɛr and ʊr are the vowels of deer, hair and tour" {
  respeller = Respeller(respell.english())
  beard = respeller.respell(each("/ˈbɪrd/", "/bˈɪɹd/"))
  expect beard.text == "BEERD"
  expect lines_of(beard.key) == ["b: b in bed", "eer: eer in deer", "d: d in dog"]
  expect said("/ˈhɛr her ˈwɛr ˈpɪrs ˈtʊr ˈkɛrn/") == "HAIR hair WAIR PEERSS TOOR KAIRN"
  expect said("/ˈkɛrfəl ˈjɪr.li ˈreɪndɪr/") == "KAIR-fuhl YEER-lee RAYN-deer"
  expect said("/ˈhɪr ɪz/") == "HEER iz"
  expect respeller.respell_entry("/ˈnɪər, ˈnɪr/").text == "NEER"
}

test "they stay two sounds before a vowel or across a mark, and other vowels keep their ɪ" {
  expect said("/ˈmɛri ˈmɪr.ɚ ˈbɛrl̩ ˈhɪroʊ/") == "MERR-ee MIRR-er BERR-uhl HIRR-oh"
  expect said("/ˈfaɪr ɪˈreɪs/") == "FIGHR ih-RAYSS"
}

test "each reading of an entry has its own coda pairs" {
  respeller = Respeller(respell.english())
  expect respeller.respell_entry("/ˈmɛr(ɪ)lənd/").text == "MERR-ih-luhnd or MAIR-luhnd"
  expect respeller.respell_entry("/ˈhɛr(ə)ld/").text == "HERR-uhld"
}

test "the vowel that a coda pair becomes avoids a misleading sequence, and has one line of the key" {
  dour = Respeller(respell.english()).respell("/ˈdʊr/")
  expect dour.text == "DOOHR"
  expect lines_of(dour.key) == ["d: d in dog", "oohr: our in tour"]
}

test "the house spellings of a coda pair's sounds are used only where they stay two" {
  expect said("/ˈbɪrd ˈmɪrər/", "house_spelling ɪ | y\nhouse_spelling r | rh") == "BEERD MYRH-er"
}

// Each way to write a vowel of kit, dress or foot, and how a British dictionary writes it with r.
const vowels_with_r: List<(Text, Text)> = [("ɪ", "ɪər"), ("ɛ", "ɛər"), ("e", "eər"), ("ʊ", "ʊər")]

test "with no vowel after its r, an American word is respelled as the British one is" {
  respeller = Respeller(respell.english())
  (vowel, british) = each(vowels_with_r)
  r = each("r", "ɹ")
  for before in ["", "ˈ", "ˈt", "tˈ", "ˌd", "ˈtiːp", "ˈtiː."] {
    for after in [
      "", ".", "d", "s", "n", "r", "nl", "li", ".li", "ˈtiː", "tˌiː", "jə", " iː", " n̩",
    ] {
      expect respeller.respell("{before}{vowel}{r}{after}")
        == respeller.respell("{before}{british}{after}")
    }
  }
}

// The first symbol of each sound in a respelling, in order.
fn first_symbols_in(text: Str, respeller: Respeller) -> List<Text> {
  syllables = respeller.respell(text).words.flat_map(word => word)
  syllables.flat_map(syllable => syllable.sounds.map(sound => sound.symbol))
}

test "an r stays a sound of its own before any vowel or syllabic consonant, or after a mark" {
  scheme = respell.english()
  respeller = Respeller(scheme)
  vowel = each("ɪ", "ɛ", "ʊ")
  mark = each("", ".", "ˈ", "ˌ", ".ˈ")
  for next in scheme.sounds.filter(sound => sound.kind != :consonant) {
    symbol = next.symbols[0]
    expect first_symbols_in("ˈt{vowel}r{mark}{symbol}", respeller) == ["t", vowel, "r", symbol]
  }

  if mark != "" {
    expect first_symbols_in("ˈt{vowel}{mark}rjuː", respeller) == ["t", vowel, "r", "j", "uː"]
  }
}

test "a vowel that ends in ɪ or ʊ keeps it before an r" {
  respeller = Respeller(respell.english())
  vowel = each("eɪ", "aɪ", "ʌɪ", "ɔɪ", "oʊ", "əʊ", "aʊ")
  expect first_symbols_in("ˈ{vowel}rd", respeller)
    == first_symbols_in(vowel, respeller) + ["r", "d"]
}
