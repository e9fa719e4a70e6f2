// Rewrites English entries as a user would by hand, and compares the package's answer with what the
// plain transcriptions give. Every symbol here is one character, apart from ər and əː.

import respell { Entry, EntryError, Respeller, Respelling, SpelledSound, UnknownSymbol }
import ./helpers { english_with }

// A character as it's read, and the offset of what was written for it.
type Letter = (Char, Size)

fn is_vowel(char: Char) -> Bool { char is 'ə' | 'ɪ' }

// The model writes a syllabic consonant as ə, since the rule treats them alike.
fn is_loose(chars: [Char], at: Int) -> Bool {
  if chars.get(at) is not some('l' | 'n') { return false }

  var read = copy chars
  for later in reverse at + 1..read.size {
    if read[later] is not 'l' | 'n' or is_held(read[later + 1..]) { continue }
    vowel = read[..later].find_last_where(is_vowel) else continue
    between = read[vowel..later].filter(char => char != '.')
    if between.last() is some('t' | 'n') and not between.any(char => char is 'ˈ' | ' ') {
      read[later] = 'ə'
    }
  }

  not is_held(read[at + 1..])
}

fn is_held(after: [Char]) -> Bool { after is ['ə' | 'ɪ' | 'w', ..] | ['ˈ', 'ə' | 'ɪ', ..] }

fn text_of(chars: [Char]) -> Text { chars.map(char => "{char}").join("") }

// The full and the short transcription.
fn typed_out(variant: [Letter]) -> (Text, Text) {
  var full = List<Char>(), optional = List<(Size, Size)>(), opened: (Size, Size)? = none
  for (char, offset) in variant {
    match (char, opened) {
      ('(', none) => opened = (full.size, offset)
      ('(', some(_)) => fail EntryError.nested_parenthesis(offset)
      (')', none) => fail EntryError.unmatched_parenthesis(offset)
      (')', some((start, opening))) => {
        if start == full.size { fail EntryError.empty_parentheses(opening) }
        optional.push((start, full.size))
        opened = none
      }
      else => full.push(char)
    }
  }

  if opened is some((_, opening)) { fail EntryError.unmatched_parenthesis(opening) }

  var short = copy full
  for (start, end) in optional.reversed() {
    is_kept = text_of(full[start..end]) is "ə" | "ɪ" | "ər" | "əː" and is_loose(full, end)
    if not is_kept { short.remove_range(start, end) }
  }

  (text_of(full), text_of(short))
}

// Any slash in the text is a bracket.
fn variants_in(text: Str) -> List<List<Letter>> {
  var variants: List<List<Letter>> = [[]], unknown = List<UnknownSymbol>(), offset: Size = 0
  for char in text.char_list() {
    if text[offset..].starts_with(", ") or text[offset..].starts_with("; ") {
      variants.push([])
    } else if char != '/' {
      edit variant = variants[variants.size - 1]
      previous = variant.last_where(letter => letter.0 is not '(' | ')')?.0
      if char is 'ɾ' | ',' or (char == ':' and previous != 'ə') {
        unknown.push(UnknownSymbol { symbol: "{char}", offset })
      }

      read = "{char}".replace("ᵊ", "(ə)").replace("ʳ", "(r)").replace("'", "ˈ").replace(":", "ː")
      variant.append(read.char_list().map(one => (one, offset)))
    }

    offset += char.utf8_size()
  }

  if not unknown.is_empty() { fail EntryError.unknown_symbols(unknown) }
  variants
}

fn modeled(text: Str, respeller: Respeller) -> Entry {
  var shown = List<Respelling>()
  for (full, short) in variants_in(text).map(variant => typed_out(variant)) {
    if full.is_blank() { fail EntryError.empty_variant(0) }
    first = respeller.respell(full) catch reason { fail EntryError.refused_variant(0, reason) }
    second = respeller.respell(short) catch _ { first }
    for reading in [first, second] {
      if not shown.any(earlier => earlier.text == reading.text) { shown.push(reading) }
    }
  }

  var key = List<SpelledSound>()
  for word in shown.flat_map(reading => reading.words) {
    for sound in word.flat_map(syllable => syllable.sounds) { key.push_unique(sound) }
  }

  Entry { text: shown.map(reading => reading.text).join(" or "), key, readings: shown }
}

// The model doesn't say where a variant begins, which entries.tests checks.
fn unplaced(error: EntryError) -> EntryError {
  match error {
    :empty_variant(_) => :empty_variant(0)
    :refused_variant(_, reason) => :refused_variant(0, reason)
    else => error
  }
}

fn compare(text: Str, respeller: Respeller) {
  expected = modeled(text, respeller) catch refusal {
    _ = respeller.respell_entry(text) catch error {
      expect (text, unplaced(error)) == (text, refusal)
      return
    }

    panic("{text} was accepted")
  }

  expect (text, respeller.respell_entry(text)) == (text, expected)
}

const pieces: List<Text> =
  "t l n r w ə ɪ . 't ᵊ ʳ (ə) (ɪ) (ər) (t) (n) (ət) (.) ( ) , ; : ɾ".words().map(one => "{one}")

// The pieces from here on are faults, or are unless another one mends them.
const first_fault = 18

type Sound = Size where it < first_fault
type Sounds = List<Sound> where it.size <= 5
type Variants = List<Sounds> where 1 <= it.size <= 3

test "an entry's readings and key agree with the model" (variants: Variants) {
  written = variants.map(sounds => "ˈtɪ{sounds.map(sound => pieces[sound]).join("")}")
  respeller = Respeller(respell.english())
  compare(written.join(", "), respeller)
  compare("/{written.join("; ")}/", respeller)
  compare("/{written.join("/, /")}/", respeller)
}

test "an optional part is kept or dropped as the model says, whatever follows it" {
  respeller = Respeller(respell.english())
  start = "ˈtɪl{each("ᵊ", "(ər)", "(t)", "(ət)")}{each("n", "t", ".n")}"
  for next in ["", "t", "w", "ə", "ᵊ", "l", ".", "ˈ", " "] {
    for last in ["", "ə", "l", "wə", "tə"] { compare("{start}{next}{last}", respeller) }
  }
}

type Piece = Size where it < pieces.size
type Jumble = List<(Piece, Bool)> where it.size <= 8

test "any jumble is respelled or refused as the model says" (jumble: Jumble) {
  // A semicolon always has a space after it, so that many jumbles have variants.
  written = jumble.map(((piece, has_space)) => {
    if has_space or pieces[piece] == ";" { "{pieces[piece]} " } else { pieces[piece] }
  })

  compare("ə{written.join("")}", Respeller(respell.english()))
}

// Some of these join their neighbors into one glyph, or stand in for what does.
const oddities: List<Text> =
  "a|n|(|)|/|[|]|, | |ᵊ|=|_|\u{329}|\u{361}|\r|\n|🇮".split('|').map(one => "{one}")

type Oddity = Size where it < oddities.size

test "in any text, what's reported as unknown is at its offset, once and in order" (
  drawn: List<Oddity>,
) {
  respeller = english_with("stand_in = | \u{329}\nstand_in _ | \u{361}")
  text = drawn.map(oddity => oddities[oddity]).join("")
  _ = respeller.respell_entry(text) catch EntryError(error) {
    :unknown_symbols(found) = error else return
    expect found.size > 0 and found.all(one => text[one.offset..].starts_with(one.symbol))
    for at in 1..found.size { expect found[at - 1].offset < found[at].offset }
    return
  }

  expect not text.contains("🇮")
}
