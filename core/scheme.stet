// What the user supplies, and a text format to write it in. README.md describes the format.

import unicode
import ./misleading { Anchor, Misleading }
import ./phones { Kind }
import ./positions { Position, Spelling }

pub data Sound {
  kind: Kind,
  symbols: List<Text>,        // The ways that a transcription may write it.
  spellings: List<Spelling>,  // In order of preference.
  example: Text,              // What the key says of it, such as "a in about".
}

// Two vowels that are read as a third, if no mark is between them and either the first is stressed
// or the word has no other vowel or syllabic consonant. Each is given by one of its symbols.
pub data VowelPair { first: Text, second: Text, joined: Text }

// A vowel and the consonant right after it that are read as one vowel, if no mark is between them
// and no vowel or syllabic consonant comes next in the word. Each is given by one of its symbols.
pub data CodaPair { vowel: Text, consonant: Text, joined: Text }

// A plain consonant, and the syllabic one that it's read as where a transcription leaves the mark
// off. Each is given by one of its symbols. README.md has the rule.
pub data SyllabicForm { plain: Text, syllabic: Text }

// One character, with any diacritics, that an entry reads as this text.
pub data StandIn { character: Text, text: Text }

// The letters for a sound in every position, unless only the table's would avoid a misleading
// sequence. The sound is given by one of its symbols.
pub data HouseSpelling { symbol: Text, letters: Text }

pub data Scheme {
  sounds: List<Sound>,
  // The groups of consonants that may begin a syllable, in phonetic symbols.
  clusters: List<Text> = [],
  // Any one consonant may begin a syllable, apart from these.
  coda_only: List<Text> = [],
  misleading: List<Misleading> = [],
  primary_stress: List<Text> = ["ˈ"],
  secondary_stress: List<Text> = ["ˌ"],
  syllable_break: List<Text> = ["."],
  vowel_pairs: List<VowelPair> = [],
  syllabic_forms: List<SyllabicForm> = [],
  // An unmarked consonant stays plain before these with no break between, or after these.
  never_syllabic_before: List<Text> = [],
  never_syllabic_after: List<Text> = [],
  stand_ins: List<StandIn> = [],
  house_spellings: List<HouseSpelling> = [],
  coda_pairs: List<CodaPair> = [],
}

pub data ParseError { line_number: Size, problem: LineProblem }

pub type LineProblem =
  | unknown_keyword(Text)
  | unknown_position(Text)
  | wrong_columns
  | wrong_pair
  | wrong_form
  | wrong_stand_in
  | wrong_house_spelling
  | wrong_coda_pair
  | misplaced_comment

pub ParseError is Shown {
  fn text(self) -> Text {
    "line {@line_number}: " + match @problem {
      :unknown_keyword(word) => "a line can't begin with “{word}”"
      :unknown_position(name) => "“{name}” isn't a position that this line can have"
      :wrong_columns => "a sound is written as KIND SYMBOLS | SPELLINGS | EXAMPLE"
      :wrong_pair => "a pair is written as vowel_pair FIRST SECOND | JOINED"
      :wrong_form => "a syllabic form is written as syllabic_form PLAIN | SYLLABIC"
      :wrong_stand_in => "a stand-in is written as stand_in CHARACTER | TEXT"
      :wrong_house_spelling => "a house spelling is written as house_spelling SYMBOL | LETTERS"
      :wrong_coda_pair => "a coda pair is written as coda_pair VOWEL CONSONANT | JOINED"
      :misplaced_comment => "a comment needs a line of its own"
    }
  }
}

// Reads a scheme's text. Whether its parts agree is checked when a Respeller is made from it.
pub fn Scheme.parse(text: Str) -> Scheme fails ParseError {
  var scheme = Scheme { sounds: [] }
  for index, line in text.lines() {
    scheme.add_line(line) catch problem { fail ParseError { line_number: index + 1, problem } }
  }

  scheme
}

fn Scheme.add_line(edit self, line: Str) {
  words: List<Text> = unicode.words(line).map(word => "{word}")
  keyword = words.first() else return
  if keyword.starts_with("#") { return }

  rest = words[1..]
  match keyword {
    "clusters" => @clusters.extend(rest)
    "coda_only" => @coda_only.extend(rest)
    "misleading" => @misleading.append(rest.map(word => parse_misleading(word)))
    "primary_stress" => @primary_stress.extend(parse_marks(rest))
    "secondary_stress" => @secondary_stress.extend(parse_marks(rest))
    "syllable_break" => @syllable_break.extend(parse_marks(rest))
    "vowel_pair" => @vowel_pairs.push(parse_vowel_pair(rest))
    "coda_pair" => @coda_pairs.push(parse_coda_pair(rest))
    "syllabic_form" => @syllabic_forms.push(parse_form(rest))
    "never_syllabic_before" => @never_syllabic_before.extend(rest)
    "never_syllabic_after" => @never_syllabic_after.extend(rest)
    "stand_in" => @stand_ins.push(parse_stand_in(rest))
    "house_spelling" => @house_spellings.push(parse_house_spelling(rest))
    else => {
      kind = Kind.from_name(keyword) else fail LineProblem.unknown_keyword(keyword)
      @sounds.push(parse_sound(kind, rest))
    }
  }
}

// Some notations use # as a mark. But if words follow it, they may be a comment's, and as marks
// they would swallow the sounds that they spell.
fn parse_marks(words: [Text]) -> List<Text> {
  if words.find_where(word => word.starts_with("#")) is some(at) and at < words.size - 1 {
    fail LineProblem.misplaced_comment
  }

  words
}

fn parse_sound(kind: Kind, words: [Text]) -> Sound {
  [symbols, spellings, example] =
    words.split_where(word => word == "|") else fail LineProblem.wrong_columns
  Sound {
    kind,
    symbols,
    spellings: spellings.map(word => parse_spelling(word)),
    example: example.join(" "),
  }
}

fn parse_vowel_pair(words: [Text]) -> VowelPair {
  [first, second, "|", joined] = words else fail LineProblem.wrong_pair
  VowelPair { first, second, joined }
}

fn parse_coda_pair(words: [Text]) -> CodaPair {
  [vowel, consonant, "|", joined] = words else fail LineProblem.wrong_coda_pair
  CodaPair { vowel, consonant, joined }
}

fn parse_form(words: [Text]) -> SyllabicForm {
  [plain, "|", syllabic] = words else fail LineProblem.wrong_form
  SyllabicForm { plain, syllabic }
}

fn parse_stand_in(words: [Text]) -> StandIn {
  [character, "|", _, ..] = words else fail LineProblem.wrong_stand_in
  StandIn { character, text: words[2..].join(" ") }
}

// A position stays in the letters, which are then refused when the scheme is checked.
fn parse_house_spelling(words: [Text]) -> HouseSpelling {
  [symbol, "|", letters] = words else fail LineProblem.wrong_house_spelling
  HouseSpelling { symbol, letters }
}

fn parse_spelling(word: Str) -> Spelling {
  (letters, suffix) = word.cut(':')
  name = suffix else return Spelling { letters }
  position = Position.from_name(name) else fail LineProblem.unknown_position(name)
  Spelling { letters, position }
}

fn parse_misleading(word: Str) -> Misleading {
  (letters, suffix) = word.cut(':')
  name = suffix else return Misleading { letters }
  anchor = Anchor.from_name(name) else fail LineProblem.unknown_position(name)
  Misleading { letters, anchor }
}
