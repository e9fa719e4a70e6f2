// Shows each token as it was written, with a ? after one that's unknown.
fn scanned(known: Str, text: Str) -> Text {
  var symbols = Symbols()
  for index, symbol in known.words().list() { _ = symbols.add(symbol, :sound(index, :vowel)) }

  written = glyphs(text)
  symbols.scan(glyph_keys(written))
    .map(token => {
      written[token.start..token.end].join("") + if token.meaning is none { "?" } else { "" }
    })
    .join("|")
}

test "the longest symbol wins" { expect scanned("t ʃ tʃ a aɪ ɪ", "tʃaɪt") == "tʃ|aɪ|t" }

test "a symbol may be of any length" {
  long = "a".repeat(each(2..40))
  expect scanned("{long} a", "{long}a") == "{long}|a"
}

test "a shorter symbol wins if the rest can't be read otherwise" {
  expect scanned("a ai iː", "aiː") == "a|iː"
}

test "a letter with a diacritic or a tie isn't the plain letter" {
  expect scanned("n t s", "nn̩t͡sts") == "n|n̩?|t͡s?|t|s"
}

test "a tie bar above or below joins two letters, and no more" {
  tied = "t{each("\u{361}", "\u{35c}")}s"
  expect scanned("t s", "{tied}t") == "{tied}?|t"
  expect scanned("t s {tied}", "s{tied}ts") == "s|{tied}|t|s"
}

test "an accent may be encoded either way" {
  written = each("\u{e3}", "a\u{303}")
  expect scanned(each("\u{e3}", "a\u{303}"), written) == written
}

test "any kind of space is known" { expect not scanned("a", "a a\u{a0}a\ta\r\n").contains("?") }

test "a symbol can't be given a second meaning" {
  var symbols = Symbols()
  expect symbols.add("\u{e3}", :sound(0, :vowel))
  expect symbols.add("a\u{303}", :sound(0, :vowel))
  expect not symbols.add("a\u{303}", :sound(1, :vowel))
}

test "the glyphs of a text make up all of it" (before: Text, after: Text, is_tied: Bool) {
  text = before + (if is_tied { "\u{361}" } else { "" }) + after
  expect glyphs(text).join("") == text
}

type Symbol = a | b | aa | ab | ba | bb | aba | abb | baab
type Letter = a | b
type Letters = List<Letter> where it.size <= 8

// Lists every way to read a text, with longer symbols first and an unknown letter last.
fn readings(known: [Text], text: Str) -> List<List<Text>> {
  max_depth 9

  if text.is_empty() { return [[]] }
  firsts = known.filter(symbol => text.starts_with(symbol)).sorted_by(symbol => -symbol.size)
  (firsts + ["{text[..1]}?"]).flat_map(first => {
    readings(known, text[first.trim_suffix("?").size..]).map(rest => [first] + rest)
  })
}

test "the reading is the first with the fewest unknown" (symbols: Set<Symbol>, letters: Letters) {
  known = symbols.map(symbol => "{symbol.name}")
  text = letters.map(letter => letter.name).join("")
  best = readings(known, text).map(one => one.join("|")).min_by(one => one.count("?"))
  expect best == scanned(known.join(" "), text)
}
