test "each kind of line is read" {
  text = """
    # A comment, and then a blank line.

    short_vowel ɪ I | i:closed ih | i in sit
    clusters pl
    clusters str sp
    coda_only ŋ ʒ
    misleading ge bow:whole
    primary_stress ' !
    secondary_stress , %
    syllable_break - _
    vowel_pair ɪ ə | ɪər
    coda_pair ɛ r | ɛər
    syllabic_form l | l̩
    never_syllabic_before w j
    never_syllabic_after l r
    stand_in ᵊ | (ə)
    stand_in & | ən d
    house_spelling I | y
    """

  expect Scheme.parse(text) == Scheme {
    sounds: [
      Sound {
        kind: :short_vowel,
        symbols: ["ɪ", "I"],
        spellings: [Spelling { letters: "i", position: :closed }, Spelling { letters: "ih" }],
        example: "i in sit",
      },
    ],
    clusters: ["pl", "str", "sp"],
    coda_only: ["ŋ", "ʒ"],
    misleading: [Misleading { letters: "ge" }, Misleading { letters: "bow", anchor: :whole }],
    primary_stress: ["ˈ", "'", "!"],
    secondary_stress: ["ˌ", ",", "%"],
    syllable_break: [".", "-", "_"],
    vowel_pairs: [VowelPair { first: "ɪ", second: "ə", joined: "ɪər" }],
    coda_pairs: [CodaPair { vowel: "ɛ", consonant: "r", joined: "ɛər" }],
    syllabic_forms: [SyllabicForm { plain: "l", syllabic: "l̩" }],
    never_syllabic_before: ["w", "j"],
    never_syllabic_after: ["l", "r"],
    stand_ins: [StandIn { character: "ᵊ", text: "(ə)" }, StandIn { character: "&", text: "ən d" }],
    house_spellings: [HouseSpelling { symbol: "I", letters: "y" }],
  }
}

test "a symbol may hold a colon or a bar, as in X-SAMPA" {
  expect Scheme.parse(`vowel i: |\ | ee | see`).sounds[0].symbols == ["i:", `|\`]
}

test "a file may have a byte order mark and Windows line endings" {
  expect Scheme.parse("\u{feff}clusters pl\r\nclusters pr\r\n").clusters == ["pl", "pr"]
}

test "a mistake is reported with its line" {
  expect Scheme.parse("\nvowl a | ah | spa") fails ParseError {
    line_number: 2,
    problem: :unknown_keyword("vowl"),
  }

  expect Scheme.parse("vowel a | ah") fails ParseError { line_number: 1, problem: :wrong_columns }
  expect Scheme.parse(each("vowel a | ah:last | spa", "misleading ge:last")) fails ParseError {
    line_number: 1,
    problem: :unknown_position("last"),
  }
}

test "a house spelling is one symbol, a bar and one spelling" {
  rest = each("aɪ | igh y", "aɪ igh", "aɪ ʌɪ | igh", "aɪ |", "| igh", "aɪ | igh | i in time", "")
  text = "vowel aɪ ʌɪ | y | i in time\n\nhouse_spelling {rest}"
  expect Scheme.parse(text) fails ParseError { line_number: 3, problem: :wrong_house_spelling }
  expect complaint_about(text)
    == "line 3: a house spelling is written as house_spelling SYMBOL | LETTERS"
}

test "a line of marks can't end in a comment" {
  line =
    each("secondary_stress % # as in SAMPA", `primary_stress " #as in SAMPA`, "syllable_break # -")
  expect complaint_about("vowel a | ah | spa\n\n{line}")
    == "line 3: a comment needs a line of its own"
}

test "on a line of marks, just the last word may begin with #" {
  keyword = each("primary_stress", "secondary_stress", "syllable_break")
  for marks in ["", "#", "- #", "- #note", "a# -"] {
    expect complaint_about("{keyword} {marks} ") == "accepted"
  }

  for marks in ["# #", "#a -", "- # - #"] {
    expect Scheme.parse("{keyword} {marks}") fails ParseError {
      line_number: 1,
      problem: :misplaced_comment,
    }
  }
}

fn complaint_about(text: Str) -> Text {
  _ = Scheme.parse(text) catch error { return "{error}" }
  "accepted"
}

test complaint_about {
  "#\nvowl a | ah | spa"   => "line 2: a line can't begin with “vowl”"
  "misleading ge:last"     => "line 1: “last” isn't a position that this line can have"
  "vowel a | ah | spa | x" => "line 1: a sound is written as KIND SYMBOLS | SPELLINGS | EXAMPLE"
  "vowel_pair ia | e"      => "line 1: a pair is written as vowel_pair FIRST SECOND | JOINED"
  "syllabic_form l m | l̩"  => "line 1: a syllabic form is written as syllabic_form PLAIN | SYLLABIC"
  "coda_pair ir | e"       => "line 1: a coda pair is written as coda_pair VOWEL CONSONANT | JOINED"
  "stand_in ᵊ |"           => "line 1: a stand-in is written as stand_in CHARACTER | TEXT"
  "vowel_pair i a u e"     => "line 1: a pair is written as vowel_pair FIRST SECOND | JOINED"
}
