// Each letter is a sound. The vowels a and i are short, e and o are long, and n is syllabic. A
// capital is stressed, and a dot is a break. No syllable may begin with q.
fn divided(sketch: Str) -> Text {
  letters = sketch.replace(".", "")
  var word = List<Phone>()
  for at, letter in sketch.bytes {
    if letter == '.' { continue }
    word.push(Phone {
      sound: letter,
      kind: match letter.lower_ascii() {
        'a' | 'i' => :short_vowel
        'e' | 'o' => :vowel
        'n' => :syllabic_consonant
        else => :consonant
      },
      stress: if letter is 'A'..='Z' { :primary } else { :unstressed },
      follows_break: at > 0 and sketch[at - 1] == '.',
    })
  }

  onsets = Onsets { clusters: [['t', 'r'], ['s', 't', 'r'], ['s', 'k', 'l']], coda_only: ['q'] }
  divide(word, onsets).map(span => letters[span.start..span.end]).join("-")
}

test "a syllable begins with the longest cluster that's allowed" {
  expect divided("oto") == "o-to"
  expect divided("okstro") == "ok-stro"
  expect divided("otlo") == "ot-lo"
  expect divided("oqo") == "oq-o"
  expect divided("oe") == "o-e"
}

test "a cluster is allowed even if its tail isn't" {
  expect divided("osklo") == "o-sklo"
  expect divided("oklo") == "ok-lo"
}

test "only a stressed short vowel keeps a consonant" {
  expect divided("hApe") == "hAp-e"
  expect divided("hapE") == "ha-pE"
  expect divided("hOpe") == "hO-pe"
  expect divided("Astro") == "As-tro"
  expect divided("Ae") == "A-e"
}

test "what a short vowel leaves of a cluster has to be allowed too" {
  expect divided("Asklo") == "Ask-lo"
}

test "a marked break is kept, unless it breaks a rule" {
  expect divided("os.tro") == "os-tro"
  expect divided("ot.o") == "ot-o"
  expect divided("hA.pe") == "hAp-e"
  expect divided("o.tlo") == "ot-lo"
}

test "a syllabic consonant has a syllable of its own" {
  expect divided("bAtn") == "bAt-n"
  expect divided("An") == "A-n"
}

test "a word may begin and end with any consonants" { expect divided("qzbotokst") == "qzbo-tokst" }
