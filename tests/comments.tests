// Adds lines with a # in them to the English scheme.

import respell { Respeller }
import ./helpers { english_with, lines_of, said }

test "# may be the last mark on its line, or a sound" {
  expect said("/ˈnaɪt#reɪt ˈnaɪt-reɪt/", "syllable_break - #") == "NIGHT-rayt NIGHT-rayt"
  expect said("/ˈ#ɑ/", "consonant # | tsk | a click") == "TSKAH"
}

test "a # in a sound's example is part of the example" {
  respelling = english_with("consonant q | k | k in key # note").respell("/ˈqɑ/")
  expect respelling.text == "KAH"
  expect lines_of(respelling.key)[0] == "k: k in key # note"
}

// A line of each kind that the English scheme accepts, none of which changes the words below.
const lines: List<Text> = [
  "primary_stress !",
  "secondary_stress %",
  "syllable_break -",
  "syllable_break",
  "syllable_break - #",
  "consonant q | k | k in key",
  "clusters tl",
  "coda_only x",
  "misleading zz",
  "vowel_pair ɒ ə | ɔː",
  "coda_pair ɒ l | ɔː",
  "syllabic_form ŋ | n̩",
  "never_syllabic_before x",
  "never_syllabic_after x",
  "stand_in & | ənd",
  "house_spelling x | ch",
]

// A comment's words are a danger just when they're made of the table's symbols.
type Word = as | at | the | see | marks | t
type Comment = List<Word> where 1 <= it.size <= 4

test "a comment after any kind of line is refused, or changes no respelling" (comment: Comment) {
  words = comment.map(word => word.name)
  respeller = english_with("{each(lines)} {each("#", "##", "#note")} {words.join(" ")}") catch _ {
    return
  }

  plain = Respeller(respell.english())
  for word in words {
    text = "ˈmɑ{word}nɛz"
    expect respeller.respell_entry(text) == plain.respell_entry(text)
  }
}

test "without a comment, each of those lines is accepted" { _ = english_with(each(lines)) }
