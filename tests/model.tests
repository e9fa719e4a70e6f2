// Compares the whole package with a slow, plain model, on generated schemes and transcriptions. The
// model starts from the text, and shares no code with the package.

import respell { Anchor, Kind, Misleading, Position, Respeller, Scheme, Sound, Spelling, Stress }
import respell {
  CodaPair, HouseSpelling, SpelledSound, SyllabicForm, Syllable, TranscriptionError, VowelPair,
}

// Some symbols overlap: "ts" is one sound, and "aoh" can only be "a" and "oh".
type Consonant = s | t | q | ts | c
type Nucleus = a | o | n | ao | oh
type Vowel = a | o | ao
type Consonants = List<Consonant> where it.size <= 3
type Symbol = s | t | q | ts | c | a | o | n | ao | oh
type Letters = x | y | xy | yx

// Each sound's symbols, so "c" is another way to write "ts".
const sounds: List<List<Text>> = [
  ["s"],
  ["t"],
  ["q"],
  ["ts", "c"],
  ["a"],
  ["o"],
  ["n"],
  ["ao"],
  ["oh"],
]

table kind_of(symbol: Str) -> Kind? {
  "s" or "t" or "q" or "ts" or "c" => :consonant
  "a"                              => :short_vowel
  "o" or "ao" or "oh"              => :vowel
  "n"                              => :syllabic_consonant
  else                             => none
}

table stress_of(symbol: Str) -> Stress {
  "ˈ" or "!" => :primary
  "ˌ" or "%" => :secondary
  else       => :unstressed
}

fn is_dot(symbol: Str) -> Bool { symbol is "." | "-" }

fn is_nucleus(symbol: Str) -> Bool { kind_of(symbol) is some(kind) and kind != :consonant }

// Each sound has those of the spellings that suit its kind, and then its own symbol.
type Rules {
  clusters: List<Consonants>,
  spellings: List<(Letters, Position)>,
  avoided: Set<(Letters, Anchor)>,
  pairs: Map<(Vowel, Vowel), Vowel>,
  coda_pairs: Map<(Vowel, Consonant), Vowel> = Map(),
  may_be_n: Set<Consonant> = Set(),
  never_before: Set<Consonant> = Set(),
  never_after: Set<Consonant> = Set(),
  house: Map<Symbol, Letters> = Map(),
} where spellings.size <= 3

// The dots keep "t" and "s" apart.
fn cluster_of(symbols: [Text]) -> Text { symbols.map(symbol => sound_of(symbol)).join(".") }

fn sound_of(symbol: Str) -> Text {
  if symbol == "c" { "ts" } else { symbol }
}

fn scheme_of(rules: Rules) -> Scheme {
  var scheme = Scheme {
    sounds: [],
    coda_only: ["q"],
    primary_stress: ["ˈ", "!"],
    secondary_stress: ["ˌ", "%"],
    syllable_break: [".", "-"],
  }

  for symbols in sounds {
    kind = kind_of(symbols[0]) else panic("unlisted")
    var spellings =
      rules.spellings.map(((letters, position)) => Spelling { letters: letters.name, position })
    if kind == :consonant {
      spellings.retain(one => one.position is not :open | :closed | :alone)
    } else {
      spellings.retain(one => one.position is not :onset | :coda | :after_short_vowel)
    }

    spellings.push(Spelling { letters: symbols[0] })
    scheme.sounds.push(Sound { kind, symbols, spellings, example: "{symbols[0]}!" })
  }

  clusters = rules.clusters.filter(cluster => cluster.first() is some(first) and first != :q)
  scheme.clusters = clusters.map(cluster => cluster_of(cluster.map(one => "{one.name}")))
  scheme.misleading =
    rules.avoided.map(((letters, anchor)) => Misleading { letters: letters.name, anchor })
  for (first, second), joined in rules.pairs {
    scheme.vowel_pairs.push(VowelPair {
      first: first.name,
      second: second.name,
      joined: joined.name,
    })
  }

  for (vowel, consonant), joined in rules.coda_pairs {
    // A scheme with two meanings for one pair is refused, which inventory.tests checks.
    if coda_pair(vowel.name, consonant.name, scheme) is none {
      scheme.coda_pairs.push(CodaPair {
        vowel: vowel.name,
        consonant: consonant.name,
        joined: joined.name,
      })
    }
  }

  scheme.syllabic_forms = rules.may_be_n.map(one => SyllabicForm { plain: one.name, syllabic: "n" })
  scheme.never_syllabic_before = rules.never_before.map(one => "{one.name}")
  scheme.never_syllabic_after = rules.never_after.map(one => "{one.name}")
  for symbol, letters in rules.house {
    // A scheme with two for one sound is refused, which inventory.tests checks.
    if house_spelling(symbol.name, scheme) is none {
      scheme.house_spellings.push(HouseSpelling { symbol: symbol.name, letters: letters.name })
    }
  }

  scheme
}

fn house_spelling(symbol: Str, scheme: Scheme) -> Text? {
  scheme.house_spellings.first_where(one => sound_of(one.symbol) == sound_of(symbol))?.letters
}

fn coda_pair(vowel: Str, consonant: Str, scheme: Scheme) -> Text? {
  scheme.coda_pairs.first_where(
    one => one.vowel == vowel and sound_of(one.consonant) == sound_of(consonant)
  )?.joined
}

// Splits a word into symbols. It tries the longest first, and backs up if the rest can't be read.
fn symbols_in(word: [Char]) -> List<Text>? {
  if word.is_empty() { return [] }
  for size in reverse 1..=min(2, word.size) {
    symbol = word[..size].map(char => "{char}").join("")
    is_known = kind_of(symbol) is not none or stress_of(symbol) != :unstressed or is_dot(symbol)
    if is_known and symbols_in(word[size..]) is some(rest) { return [symbol] + rest }
  }

  none
}

fn is_among(symbol: Str, listed: [Text]) -> Bool {
  listed.any(one => sound_of(one) == sound_of(symbol))
}

// Writes "n" for each consonant that's read as though it were marked syllabic.
fn with_syllabics(symbols: [Text], scheme: Scheme) -> List<Text> {
  var read = copy symbols
  for at in reverse 0..read.size {
    if not is_among(read[at], scheme.syllabic_forms.map(form => form.plain)) { continue }

    if read[at + 1..].find_where(one => kind_of(one) is not none) is some(gap) {
      next = read[at + 1 + gap]
      has_break = read[at + 1..at + 1 + gap].any(mark => is_dot(mark) or not is_nucleus(next))
      holds_it = is_nucleus(next) or is_among(next, scheme.never_syllabic_before)
      if holds_it and not has_break { continue }
    }

    previous = read[..at].last_where(one => kind_of(one) is not none) else continue
    if is_nucleus(previous) or is_among(previous, scheme.never_syllabic_after) { continue }

    vowel = read[..at].find_last_where(one => is_nucleus(one)) else continue
    if read[vowel..at].all(one => stress_of(one) == :unstressed) { read[at] = "n" }
  }

  read
}

fn check_marks(word: Str, symbols: [Text]) {
  var has_sound = false, has_nucleus = false
  for symbol in symbols + ["."] {
    if is_dot(symbol) {
      if has_sound and not has_nucleus { fail TranscriptionError.no_vowel(word) }
      (has_sound, has_nucleus) = (false, false)
    }

    if kind_of(symbol) is not none { has_sound = true }
    if is_nucleus(symbol) { has_nucleus = true }
  }

  if not symbols.any(symbol => is_nucleus(symbol)) { fail TranscriptionError.no_vowel(word) }

  // After a stress mark, a nucleus has to come before any other stress mark does.
  for at, symbol in symbols {
    if stress_of(symbol) == :unstressed { continue }
    next = symbols[at + 1..].first_where(one => is_nucleus(one) or stress_of(one) != :unstressed)
    if not (next is some(one) and is_nucleus(one)) { fail TranscriptionError.stray_stress(word) }
  }

  // What runs from one break to the next can't be just consonants.
  breaks = List.filled_by(symbols.size, at => at).filter(at => is_break(symbols, at))
  for index in 1..breaks.size {
    between = symbols[breaks[index - 1]..breaks[index]]
    if between.any(one => kind_of(one) == :consonant) and not between.any(one => is_nucleus(one)) {
      fail TranscriptionError.no_vowel(word)
    }
  }
}

fn is_break(symbols: [Text], at: Int) -> Bool {
  is_dot(symbols[at]) or (stress_of(symbols[at]) != :unstressed and not is_nucleus(symbols[at + 1]))
}

// A mark is a symbol here, so two sounds with one between them aren't neighbors.
fn paired(symbols: [Text], scheme: Scheme) -> List<Text> {
  var read = copy symbols
  for at in reverse 1..symbols.size {
    joined = joined_vowels(symbols, at, scheme) else joined_coda(symbols, at, scheme)
    read[at - 1] = joined else continue
    _ = read.remove(at)
  }

  read
}

// The vowel that symbols[at] and the one before it become, if they're a vowel pair.
fn joined_vowels(symbols: [Text], at: Int, scheme: Scheme) -> Text? {
  pair = try scheme.vowel_pairs.first_where(
    one => one.first == symbols[at - 1] and one.second == symbols[at]
  )
  before = symbols[..at - 1]
  latest = before.last_where(one => is_nucleus(one) or stress_of(one) != :unstressed)
  is_stressed = latest is some(one) and not is_nucleus(one)
  if is_stressed or not (before + symbols[at + 1..]).any(one => is_nucleus(one)) {
    return pair.joined
  }

  none
}

// The same for a coda pair. A vowel that's already the end of a vowel pair is in no other.
fn joined_coda(symbols: [Text], at: Int, scheme: Scheme) -> Text? {
  if at > 1 and joined_vowels(symbols, at - 1, scheme) is not none { return none }
  next = symbols[at + 1..].first_where(one => kind_of(one) is not none)
  if next is some(one) and is_nucleus(one) { return none }
  coda_pair(symbols[at - 1], symbols[at], scheme)
}

type Parts { onset: List<Text> = [], nucleus: Text = "", coda: List<Text> = [], stress: Stress }

fn divided(symbols: [Text], scheme: Scheme) -> List<Parts> {
  var parts = List<Parts>(), next = Parts { stress: :unstressed }
  for at, symbol in symbols {
    if stress_of(symbol) != :unstressed { next.stress = stress_of(symbol) }

    // Whatever comes before a break stays with the last syllable.
    if is_break(symbols, at) and not parts.is_empty() {
      parts[parts.size - 1].coda.append(replace(edit next.onset, []))
    }

    if kind_of(symbol) == :consonant { next.onset.push(sound_of(symbol)) }
    if not is_nucleus(symbol) { continue }

    while not parts.is_empty() and not next.onset.is_empty() {
      edit last = parts[parts.size - 1]
      is_owed = last.nucleus == "a" and last.stress != :unstressed and last.coda.is_empty()
      onset = cluster_of(next.onset)
      if not is_owed and (onset is "s" | "t" | "ts" or scheme.clusters.has(onset)) { break }
      last.coda.push(next.onset.remove(0))
    }

    parts.push(Parts { ..next, nucleus: symbol })
    next = Parts { stress: :unstressed }
  }

  parts[parts.size - 1].coda.append(next.onset)
  parts
}

fn suits(position: Position, parts: [Parts], index: Int, at: Int) -> Bool {
  part = parts[index]
  past_nucleus = at - part.onset.size
  match position {
    :anywhere => true
    :onset => past_nucleus < 0
    :coda => past_nucleus > 0
    :after_short_vowel => past_nucleus == 1 and part.nucleus == "a"
    :open => part.coda.is_empty()
    :closed => not part.coda.is_empty()
    :alone => part.onset.is_empty() and part.coda.is_empty()
    :syllable_start => at == 0
    :syllable_end => past_nucleus == part.coda.size
    :word_start => index == 0 and at == 0
    :word_end => index == parts.size - 1 and past_nucleus == part.coda.size
  }
}

fn letters_of(way: [SpelledSound]) -> Text { way.map(sound => sound.letters).join("") }

// Tries every way to spell a syllable.
fn spelled(parts: [Parts], index: Int, scheme: Scheme) -> Syllable {
  part = parts[index]
  var ways: List<List<SpelledSound>> = [[]]
  for at, symbol in part.onset + [part.nucleus] + part.coda {
    sound = scheme.sounds.first_where(one => one.symbols[0] == symbol) else panic("unlisted")
    var suitable = Set<Text>()
    if house_spelling(symbol, scheme) is some(letters) { suitable.add(letters) }
    suitable.extend(
      sound.spellings.filter(one => suits(one.position, parts, index, at)).map(one => one.letters)
    )

    ways = ways.flat_map(way => suitable.map(letters => {
      way + [SpelledSound { symbol, kind: sound.kind, letters, example: sound.example }]
    }))
  }

  fewest = ways.map(way => faults(letters_of(way), scheme).size).min()
  best = ways
      .filter(way => faults(letters_of(way), scheme).size == fewest)
      .min_by(way => -way.count(sound => house_spelling(sound.symbol, scheme) == sound.letters))
    else panic("unspelled")
  Syllable { sounds: best, stress: part.stress, misleading: faults(letters_of(best), scheme) }
}

fn faults(letters: Str, scheme: Scheme) -> List<Misleading> {
  var found = List<Misleading>()
  for sequence in scheme.misleading {
    for at in 0..letters.size {
      rest = letters[at..].strip_prefix(sequence.letters) else continue
      if sequence.anchor is :start | :whole and at > 0 { continue }
      if sequence.anchor is :end | :whole and not rest.is_empty() { continue }
      found.push(sequence)
    }
  }

  found
}

// Nothing is promised about the order in which a syllable names its misleading sequences.
fn tidied(syllable: Syllable) -> Syllable {
  misleading = syllable.misleading.sorted_by(one => (one.letters[..], Int(one.anchor)))
  Syllable { ..syllable, misleading }
}

fn modeled(text: Str, scheme: Scheme) -> List<List<Syllable>> {
  if text.is_blank() { fail TranscriptionError.empty }
  text.words().map(word => {
    written = symbols_in(word.char_list()) else panic("the tests only write known symbols")
    symbols = with_syllabics(written, scheme)
    check_marks(word, symbols)
    parts = divided(paired(symbols, scheme), scheme)
    List.filled_by(parts.size, index => tidied(spelled(parts, index, scheme)))
  })
}

type Brackets = bare | slashes | square

fn compare(rules: Rules, inside: Str, brackets: Brackets) {
  scheme = scheme_of(rules)
  respeller = Respeller(scheme)
  text = match brackets {
    :bare => "{inside}"
    :slashes => "/{inside}/"
    :square => " [{inside}] "
  }

  words = modeled(inside, scheme) catch expected {
    _ = respeller.respell(text) catch error {
      expect error == expected
      return
    }

    panic("{text} was accepted")
  }

  respelling = respeller.respell(text)
  expect respelling.words.map(word => word.map(tidied)) == words

  var written = "", key = List<SpelledSound>()
  for word in words {
    for index, syllable in word {
      if not written.is_empty() {
        written.add(if index == 0 { " " } else { "-" })
      }

      letters = letters_of(syllable.sounds)
      written.add(if syllable.stress == :primary { letters.upper_ascii() } else { letters })
      for sound in syllable.sounds { key.push_unique(sound) }
    }
  }

  expect respelling.text == written
  expect respelling.key == key
}

// A nucleus and the consonants before it. A mark's place counts the consonants that come after it.
type Place = Int where 0 <= it <= 3
type Beat { before: Consonants, nucleus: Nucleus, stress: (Accent, Place)?, dot: Place? }
type Word { beats: List<Beat>, ending: Consonants } where 1 <= beats.size <= 4
type Words = List<Word> where 1 <= it.size <= 3

table Accent      | symbol: Str {
  primary         | "ˈ"
  secondary       | "ˌ"
  other_primary   | "!"
  other_secondary | "%"
}

fn transcribed(word: Word) -> Text {
  var text = ""
  for index, beat in word.beats {
    for at, name in beat.before.map(one => one.name) + [beat.nucleus.name] {
      left = beat.before.size - at
      if index > 0 and beat.dot is some(place) and min(place, beat.before.size) == left {
        text.add(".")
      }

      if beat.stress is some((accent, place)) and min(place, beat.before.size) == left {
        text.add(accent.symbol)
      }

      text.add(name)
    }
  }

  text + word.ending.map(one => one.name).join("")
}

test "the respelling and its key agree with the model" (
  rules: Rules,
  words: Words,
  brackets: Brackets,
) {
  compare(rules, words.map(transcribed).join(" "), brackets)
}

// Everything but the letters, and the sequences that they make.
fn unlettered(syllable: Syllable) -> Syllable {
  blank = syllable.sounds.map(sound => SpelledSound { ..sound, letters: "" })
  Syllable { ..syllable, sounds: blank, misleading: [] }
}

test "house spellings change only letters, and never make a syllable mislead more" (
  rules: Rules,
  words: Words,
) {
  text = words.map(transcribed).join(" ")
  scheme = scheme_of(rules)
  with_house = Respeller(scheme)
  without = Respeller(Scheme { ..scheme, house_spellings: [] })
  before = without.respell(text).words catch error {
    expect with_house.respell(text) fails TranscriptionError(error)
    return
  }

  after = with_house.respell(text).words
  expect after.map(word => word.map(unlettered)) == before.map(word => word.map(unlettered))
  for index, word in after {
    for at, syllable in word {
      expect syllable.misleading.size <= before[index][at].misleading.size
    }
  }
}

test "every short run of vowels and marks is paired as the model says" {
  rules = Rules {
    clusters: [],
    spellings: [],
    avoided: Set(),
    pairs: Map.of_pairs([((Vowel.o, Vowel.o), Vowel.a), ((Vowel.o, Vowel.a), Vowel.o)]),
  }

  vowel = each("a", "o")
  marks = ["", "ˈ", "ˌ", ".", "t"]
  for ending in ["", "a", "o", "to", "ˈoa", "n", " o"] {
    for first in marks {
      for second in marks { compare(rules, "{first}o{second}{vowel}{ending}", :bare) }
    }
  }
}

test "every short run around a vowel and a consonant is paired as the model says" {
  rules = Rules {
    clusters: [],
    spellings: [],
    avoided: Set(),
    pairs: Map.of_pairs([((Vowel.o, Vowel.a), Vowel.a)]),
    coda_pairs: Map.of_pairs([
      ((Vowel.a, Consonant.ts), Vowel.o),
      ((Vowel.o, Consonant.q), Vowel.a),
    ]),
    may_be_n: Set.of([Consonant.t]),
  }

  before = "{each("", "ˈ", "o", "ˈo", "ˈos")}a{each("", "ˈ", ".", " ")}"
  for mark in ["", "ˈ", ".", " "] {
    for ending in ["", "o", "n", "t", "q", "to", "qo"] {
      compare(rules, "{before}c{mark}{ending}", :bare)
    }
  }
}

test "every short run of consonants and marks is read as syllabic as the model says" {
  rules = Rules {
    clusters: [],
    spellings: [],
    avoided: Set(),
    pairs: Map(),
    may_be_n: Set.of([Consonant.t]),
    never_before: Set.of([Consonant.q]),
    never_after: Set.of([Consonant.s]),
  }

  before = "{each("o", "oq", "os", "ot", "q")}{each("", "ˈ", ".", " ")}"
  for mark in ["", "ˈ", ".", ".ˈ", " "] {
    for ending in ["", "o", "n", "t", "qo", "so"] {
      compare(rules, "{before}t{mark}{ending}", :bare)
    }
  }
}

const pieces: List<Text> = ["t", "s", "a", "o", "oh", "ˈ", "%", ".", "-", " "]

type Piece = Size where it < pieces.size
type Pieces = List<Piece> where it.size <= 10

test "any jumble of known symbols is respelled or refused as the model says" (
  rules: Rules,
  drawn: Pieces,
  brackets: Brackets,
) {
  compare(rules, drawn.map(piece => pieces[piece]).join(""), brackets)
}

table Mark  | symbol: Str {
  consonant | "t"
  vowel     | "a"
  stress    | "ˈ"
  dot       | "."
  space     | " "
  click     | "ʘ"
  dental    | "t̪"
}

test "in any jumble of symbols, no sound or unknown symbol is lost" (
  rules: Rules,
  marks: List<Mark>,
) {
  // With no pairs or syllabic forms, each sound comes back as itself.
  scheme = Scheme { ..scheme_of(rules), vowel_pairs: [], coda_pairs: [], syllabic_forms: [] }
  unknown = marks.filter(mark => mark is :click | :dental).map(mark => mark.symbol)
  respelling = Respeller(scheme)
      .respell(marks.map(mark => mark.symbol).join("")) catch respell.TranscriptionError(error) {
    reported: List<Text> = if error is :unknown_symbols(found) {
      found.map(one => one.symbol)
    } else {
      []
    }

    expect reported.join(",") == unknown.join(",")
    return
  }

  syllables = respelling.words.flat_map(word => word)
  symbols = syllables.flat_map(syllable => syllable.sounds.map(sound => sound.symbol))
  expect unknown.is_empty()
  expect symbols == marks.filter(mark => mark is :consonant | :vowel).map(mark => "{mark.symbol}")
  expect syllables.count(one => one.stress == :primary) == marks.count(mark => mark == :stress)
}
