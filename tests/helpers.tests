// The helpers that several files of tests share.

import respell { Respeller, Scheme, SpelledSound }

const english_text: Str = embed "../schemes/english.txt"

// The English scheme, with these lines added to the end of its text.
pub fn english_with(lines: Str) -> Respeller { Respeller(Scheme.parse("{english_text}\n{lines}")) }

// A transcription's respelling, with any lines added to the English scheme.
pub fn said(transcription: Str, lines: Str = "") -> Text {
  english_with(lines).respell(transcription).text
}

// A key as it's printed.
pub fn lines_of(key: [SpelledSound]) -> List<Text> { key.map(line => "{line}") }

test "with no lines added, the scheme is the package's own" {
  expect Scheme.parse("{english_text}\n") == respell.english()
}
