// Respells inputs that are large enough to stall anything worse than linear time.

import respell { HouseSpelling, Respeller }

fn main() {
  respeller = Respeller(respell.english())
  count = 100_000

  dictionary = List.filled_by(count, _ => respeller.respell("/fəˈnɛtɪk/"))
  confirm(respell.combined_key(dictionary).size == 7, "a whole dictionary")

  passage = respeller.respell("fəˈnɛtɪk ".repeat(count))
  confirm("{passage.text} " == "fuh-NET-ik ".repeat(count), "a long passage")

  word = respeller.respell("ˈɡɪv".repeat(count))
  confirm("{word.text}-" == "GHIV-".repeat(count), "a long word")

  pairs = respeller.respell("ˈtɪətʊə".repeat(count))
  confirm("{pairs.text}-" == "TEER-tuu-uh-".repeat(count), "a long word of vowel pairs")

  codas = respeller.respell("ˈbɪrdɛri".repeat(count))
  confirm("{codas.text}-" == "BEER-deh-ree-".repeat(count), "a long word of vowels with r")

  syllable = respeller.respell("ˈɪ{"s".repeat(count)}ə")
  confirm(syllable.text == "I{"S".repeat(count - 1)}-suh", "a long syllable")

  syllabics = respeller.respell("ˈɪ{"t.n".repeat(count)}")
  confirm(syllabics.words[0].size == count + 1, "a long run of unmarked syllabic consonants")

  variants = respeller.respell_entry("/{"'lɛtᵊʳ, ".repeat(count)}ˈiː/")
  confirm(variants.text == "LET-er or LET or EE", "an entry of many variants")

  distinct = List.filled_by(count, at => word_for(at))
  confirm(respeller.respell_entry(distinct.join("; ")).readings.size == count, "many readings")

  optional = respeller.respell_entry("ˈsɛvᵊrᵊl".repeat(count))
  confirm("{optional.readings[1].text}-" == "SEV-ruhl-".repeat(count), "many optional parts")

  // In each syllable of the long word, the house spelling of s has to give way.
  var scheme = respell.english()
  scheme.house_spellings = List.filled(count, HouseSpelling { symbol: "s", letters: "s" })
  scheme.house_spellings.push(HouseSpelling { symbol: "uː", letters: "ew" })
  house = Respeller(scheme)
  geese = house.respell_entry("ˈɡuːs".repeat(count))
  confirm("{geese.text}-" == "GHEWSS-".repeat(count), "a long word of house spellings")

  hiss = house.respell("ˈɡuː{"s".repeat(count)}")
  confirm(hiss.text == "GHEW{"S".repeat(count)}", "a long syllable of house spellings")

  _ = respeller.respell_entry("(ʘ), ".repeat(count)) catch error {
    confirm(error is :unknown_symbols(found) and found.size == count, "many unknown variants")
  }

  _ = respeller.respell("ʘ".repeat(count)) catch error {
    confirm(error is :unknown_symbols(found) and found.size == count, "many unknown symbols")
    return
  }

  panic("unknown symbols were accepted")
}

// Each number gets a word with a respelling of its own.
fn word_for(number: Int) -> Text {
  "a"
    + "{number}".char_list()
      .map(digit => "{"bdfkptvzjw".char_list()[Int(digit) - Int('0')]}")
      .join("")
}

fn confirm(is_right: Bool, what: Str) {
  if not is_right { panic("wrong answer for {what}") }
}
