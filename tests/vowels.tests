// Writes English words out from known sounds, and checks which of them come back as one vowel.

import respell { Respeller, Stress }

// What is written for one or two vowels, the sounds that it is when they're apart, and the one
// vowel that they may be.
table Middle | written: Str | apart: Str | together: Str? {
  near       | "ɪə"         | "ɪ ə"      | "ɪər"
  cure       | "ʊə"         | "ʊ ə"      | "ʊər"
  dotted     | "ɪ.ə"        | "ɪ ə"      | none
  reversed   | "əɪ"         | "ə ɪ"      | none
  radio      | "ɪəʊ"        | "ɪ oʊ"     | none
  fire       | "aɪə"        | "aɪ ə"     | none
  power      | "aʊə"        | "aʊ ə"     | none
  lower      | "əʊə"        | "oʊ ə"     | none
  nurse      | "ɪəː"        | "ɪ ɜː"     | none
  kit        | "ɪ"          | "ɪ"        | none
  button     | "n̩"          | "n̩"        | none
}

// The marks and the consonant before a middle.
table Opening        | written: Str | stress: Stress {
  plain              | "t"          | :unstressed
  dot                | ".t"         | :unstressed
  primary            | "ˈt"         | :primary
  secondary          | "ˌt"         | :secondary
  primary_at_vowel   | "tˈ"         | :primary
  secondary_at_vowel | "tˌ"         | :secondary
}

type Word = List<(Opening, Middle)> where 1 <= it.size <= 3
type Words = List<Word> where 1 <= it.size <= 2

// Each syllable's vowel and stress.
fn expected_of(word: Word) -> List<(Text, Stress)> {
  var expected = List<(Text, Stress)>()
  for (opening, middle) in word {
    if middle.together is some(vowel) and (opening.stress != :unstressed or word.size == 1) {
      expected.push((vowel, opening.stress))
    } else {
      for at, vowel in middle.apart.words().list() {
        expected.push((vowel, if at == 0 { opening.stress } else { :unstressed }))
      }
    }
  }

  expected
}

fn syllables_of(text: Str) -> List<List<(Text, Stress)>> {
  Respeller(respell.english()).respell(text).words.map(word => word.map(syllable => {
    vowels = syllable.sounds.filter(sound => sound.kind != :consonant).map(sound => sound.symbol)
    (vowels.join(" "), syllable.stress)
  }))
}

test "a word has a syllable for each vowel that's said, with its stress" (words: Words) {
  written =
    words.map(word => word.map(((opening, middle)) => "{opening.written}{middle.written}").join(""))
  expect syllables_of(written.join(" ")) == words.map(expected_of)
}

test "any mark between the two keeps them apart" {
  text = "{each("", "ˈ", "ˌ")}t{each("ɪ", "ʊ")}{each(".", "ˈ", "ˌ", ".ˈ", "ˌ.")}ə"
  expect syllables_of(text)[0].size == 2
}
