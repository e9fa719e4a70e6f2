// Compares the whole package with a slow, plain model, on generated schemes and words.

import respell { Kind, Misleading, Position, Respeller, Scheme, Sound, Spelling, Stress }

type Consonant = s | t | q
type Nucleus = a | o | n
type Consonants = List<Consonant> where it.size <= 3
type Letters = x | y | xy | yx

// A nucleus and the consonants before it. Its stress is marked on the nucleus, which leaves the
// dividing to the package.
type Beat { before: Consonants, nucleus: Nucleus, stress: Stress }
type Word { beats: List<Beat>, ending: Consonants } where 1 <= beats.size <= 4

// Each sound has those of the spellings that suit its kind, and then its own symbol.
type Rules {
  clusters: List<Consonants>,
  spellings: List<(Letters, Position)>,
  avoided: Set<Letters>,
} where spellings.size <= 3

type Parts { onset: Text, nucleus: Text, coda: Text, stress: Stress }

table kind_of(symbol: Str) -> Kind {
  "a"  => :short_vowel
  "o"  => :vowel
  "n"  => :syllabic_consonant
  else => :consonant
}

fn written(consonants: [Consonant]) -> Text { consonants.map(one => one.name).join("") }

fn scheme_of(rules: Rules) -> Scheme {
  var scheme = Scheme { sounds: [], coda_only: ["q"] }
  for symbol in ["s", "t", "q", "a", "o", "n"] {
    kind = kind_of(symbol)
    var spellings =
      rules.spellings.map(((letters, position)) => Spelling { letters: letters.name, position })
    if kind == :consonant {
      spellings.retain(one => one.position is not :open | :closed | :alone)
    } else {
      spellings.retain(one => one.position is not :onset | :coda | :after_short_vowel)
    }

    spellings.push(Spelling { letters: symbol })
    scheme.sounds.push(Sound { kind, symbols: [symbol], spellings, example: "{symbol}!" })
  }

  clusters = rules.clusters.filter(cluster => cluster.first() is some(first) and first != :q)
  scheme.clusters = clusters.map(cluster => written(cluster))
  scheme.misleading = rules.avoided.map(letters => Misleading { letters: letters.name })
  scheme
}

fn transcribed(word: Word) -> Text {
  var text = ""
  for beat in word.beats {
    mark = match beat.stress {
      :primary => "ˈ"
      :secondary => "ˌ"
      :unstressed => ""
    }

    text.add("{written(beat.before)}{mark}{beat.nucleus.name}")
  }

  text + written(word.ending)
}

fn divided(word: Word, scheme: Scheme) -> List<Parts> {
  var parts = List<Parts>()
  for beat in word.beats {
    var onset = written(beat.before)
    while not parts.is_empty() and not onset.is_empty() {
      edit last = parts[parts.size - 1]
      is_owed = last.nucleus == "a" and last.stress != :unstressed and last.coda.is_empty()
      if not is_owed and (onset is "s" | "t" or scheme.clusters.has(onset)) { break }
      last.coda.add(onset[..1])
      onset = onset[1..]
    }

    parts.push(Parts { onset, nucleus: beat.nucleus.name, coda: "", stress: beat.stress })
  }

  parts[parts.size - 1].coda = written(word.ending)
  parts
}

fn suits(position: Position, parts: [Parts], index: Int, at: Int) -> Bool {
  part = parts[index]
  past_nucleus = at - part.onset.size
  match position {
    :anywhere => true
    :onset => past_nucleus < 0
    :coda => past_nucleus > 0
    :after_short_vowel => past_nucleus == 1 and part.nucleus == "a"
    :open => part.coda == ""
    :closed => part.coda != ""
    :alone => part.onset == "" and part.coda == ""
    :syllable_start => at == 0
    :syllable_end => past_nucleus == part.coda.size
    :word_start => index == 0 and at == 0
    :word_end => index == parts.size - 1 and past_nucleus == part.coda.size
  }
}

// Tries every way to spell a syllable, and returns each sound's letters and symbol.
fn spelled(parts: [Parts], index: Int, scheme: Scheme) -> List<(Text, Text)> {
  part = parts[index]
  var ways: List<List<(Text, Text)>> = [[]]
  for at, symbol in "{part.onset}{part.nucleus}{part.coda}".char_list() {
    sound = scheme.sounds.first_where(one => one.symbols[0] == "{symbol}") else panic("unlisted")
    suitable = sound.spellings.filter(one => suits(one.position, parts, index, at))
    ways = ways.flat_map(way => suitable.map(one => way + [(one.letters, "{symbol}")]))
  }

  ways.min_by(way => faults(way.map(pair => pair.0).join(""), scheme)) else panic("unspelled")
}

fn faults(letters: Str, scheme: Scheme) -> Int {
  var count = 0
  for at in 0..letters.size {
    count += scheme.misleading.count(one => letters[at..].starts_with(one.letters))
  }

  count
}

test "the respelling and its key agree with the model" (rules: Rules, word: Word) {
  scheme = scheme_of(rules)
  respelling = Respeller(scheme).respell(transcribed(word))

  parts = divided(word, scheme)
  var syllables = List<Text>(), key = List<Text>()
  for index, part in parts {
    sounds = spelled(parts, index, scheme)
    for (letters, symbol) in sounds { key.push_unique("{letters}: {symbol}!") }
    syllable = sounds.map(pair => pair.0).join("")
    expect respelling.words[0][index].misleading.size == faults(syllable, scheme)
    syllables.push(if part.stress == :primary { syllable.upper_ascii() } else { syllable })
  }

  expect respelling.text == syllables.join("-")
  expect respelling.key.map(entry => "{entry}") == key
}

table Mark  | symbol: Str {
  consonant | "t"
  vowel     | "a"
  stress    | "ˈ"
  dot       | "."
  space     | " "
  click     | "ʘ"
  dental    | "t̪"
}

test "in any jumble of symbols, no sound or unknown symbol is lost" (
  rules: Rules,
  marks: List<Mark>,
) {
  unknown = marks.filter(mark => mark is :click | :dental).map(mark => mark.symbol)
  respelling = Respeller(scheme_of(rules))
      .respell(marks.map(mark => mark.symbol).join("")) catch respell.TranscriptionError(error) {
    reported: List<Text> = if error is :unknown_symbols(found) {
      found.map(one => one.symbol)
    } else {
      []
    }

    expect reported.join(",") == unknown.join(",")
    return
  }

  syllables = respelling.words.flat_map(word => word)
  symbols = syllables.flat_map(syllable => syllable.sounds.map(sound => sound.symbol))
  expect unknown.is_empty()
  expect symbols == marks.filter(mark => mark is :consonant | :vowel).map(mark => "{mark.symbol}")
  expect syllables.count(one => one.stress == :primary) == marks.count(mark => mark == :stress)
}
