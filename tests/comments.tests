// Adds lines with a # in them to the English scheme.

import respell { Respeller, Scheme }

const english_text: Str = embed "../schemes/english.txt"

fn english_with(line: Str) -> Respeller { Respeller(Scheme.parse("{english_text}\n{line}")) }

test "# may be the last mark on its line, or a sound" {
  expect english_with("syllable_break - #").respell("/ˈnaɪt#reɪt ˈnaɪt-reɪt/").text
    == "NIGHT-rayt NIGHT-rayt"
  expect english_with("consonant # | tsk | a click").respell("/ˈ#ɑ/").text == "TSKAH"
}
