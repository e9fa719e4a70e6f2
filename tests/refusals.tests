// Checks which fault is reported when there are several, and how it's worded.

import respell { Respeller }
import ./helpers { english_with }

// Why the English scheme is refused with these lines added.
fn refusal_of(lines: Str) -> Text {
  _ = english_with(lines) catch error { return "{error}" }
  "accepted"
}

test "a scheme's faults are found by their kind of line, and not in the order of its lines" {
  expect refusal_of("house_spelling ʔ | t\nclusters ta")
    == "“ta” isn't consonants that may begin a syllable"
  expect refusal_of("coda_pair ɪ ə | ɪər\nvowel_pair ɪ t | ɪər")
    == "“t” isn't one of the table's vowels"
}

test "an entry's list of unknown symbols gives their places, and a transcription's doesn't" {
  respeller = Respeller(respell.english())
  as_transcription = respeller.respell("/ˈbʌɾʔn/").text catch error { "{error}" }
  expect as_transcription == "not in the table: “ɾ” (U+027E), “ʔ” (U+0294)"

  as_entry = respeller.respell_entry("/ˈbʌɾʔn/").text catch error { "{error}" }
  expect as_entry == "not in the table: “ɾ” (U+027E) at byte 6, “ʔ” (U+0294) at byte 8"
}
