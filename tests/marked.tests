// Writes words out from known syllables, and checks that just those syllables come back.

import respell { Respeller, Scheme, Stress, TranscriptionError }

const scheme = """
  consonant t | t | t in tie
  vowel a | ah | a in spa
  short_vowel ɪ | i | i in sit
  syllabic_consonant n̩ | uhn | on in button
  """

table Middle | symbol: Str {
  vowel      | "a"
  short      | "ɪ"
  syllabic   | "n̩"
  consonant  | "t"  // The writer left out the vowel.
}

// The ways to show where a syllable begins.
table Opening       | marks: Str | stress: Stress {
  dot               | "."        | :unstressed
  primary           | "ˈ"        | :primary
  secondary         | "ˌ"        | :secondary
  dot_and_primary   | ".ˈ"       | :primary
  secondary_and_dot | "ˌ."       | :secondary
}

type Marked { opening: Opening, middle: Middle, has_coda: Bool }
type Word = List<Marked> where 1 <= it.size <= 5

test "the syllables that were marked come back with their stress, or the word is refused" (
  word: Word,
) {
  // Each has an onset, since a stress mark right before a vowel marks no break.
  text = word
    .map(one => "{one.opening.marks}t{one.middle.symbol}{if one.has_coda { "t" } else { "" }}")
    .join("")
  respeller = Respeller(Scheme.parse(scheme))
  if word.any(one => one.middle == :consonant) {
    expect respeller.respell(text) fails :no_vowel(_) | :stray_stress(_)
  } else {
    stresses = respeller.respell(text).words[0].map(syllable => syllable.stress)
    expect stresses == word.map(one => one.opening.stress)
  }
}
