// Checks the English scheme against words that a reader knows, and not against its own list.

import respell { Respeller, Scheme }

// A reader who meets one of these may say the word, and not what the key says of its letters.
const lookalikes = """
  book hook look nook rook shook took brook foot soot good hood stood wood wool
  blood flood door floor put push bush puss pul bul ful
  bind find hind kind mind rind wind blind grind child mild wild pint
  bow bowl low blow flow glow slow mow row grow throw show snow sow stow tow
  own blown flown grown mown shown sown thrown host most post
  war ward warm warn warp wart swarm word worm worth
  """

// These have no other spelling of their vowel, and are told apart by a doubled letter. Their
// plurals are left as they are.
const doubled = "of both son ton won"

// Lists every run of sounds that the scheme has spellings to write with these letters.
fn transcriptions_of(letters: Str, scheme: Scheme) -> List<Text> {
  max_depth 10

  if letters.is_empty() { return [""] }
  var found = List<Text>()
  for sound in scheme.sounds {
    for spelling in sound.spellings {
      rest = letters.strip_prefix(spelling.letters) else continue
      found.append(transcriptions_of(rest, scheme).map(later => sound.symbols[0] + later))
    }
  }

  found
}

// A plural ending, as it's respelled. After a hiss it's a syllable of its own.
fn with_ending(word: Str) -> Text {
  if word.ends_with("s") or word.ends_with("sh") { return word }
  if ["p", "t", "k", "th"].any(last => word.ends_with(last)) { "{word}s" } else { "{word}z" }
}

test "no sounds are respelled as a word that's said differently, or as its plural" {
  scheme = respell.english()
  respeller = Respeller(scheme)
  var written = List<Text>()
  singulars = "{lookalikes} {doubled}".words().map(word => "{word}")
  for letters in singulars + lookalikes.words().map(word => with_ending(word)) {
    transcriptions = transcriptions_of(letters, scheme)
    expect not transcriptions.is_empty()
    for transcription in transcriptions {
      // Some of the runs have no vowel, since y is a consonant too.
      respelling = respeller.respell(transcription) catch :no_vowel(_) { continue }
      if respelling.text == letters { written.push(letters) }
    }
  }

  expect written == []
}

// A doubled letter could be picked to avoid any other sequence, as in WINND for /ˈwɪnd/.
test "f, th and n are doubled in just the syllables that need it" {
  scheme = respell.english()
  respeller = Respeller(scheme)
  consonants =
    scheme.sounds.filter(sound => sound.kind == :consonant).map(sound => sound.symbols[0])
  var found = List<Text>()
  for onset in [""] + consonants {
    for vowel in scheme.sounds.filter(sound => sound.kind != :consonant) {
      for coda in ["f", "θ", "n", "ft", "θs", "nd", "nt", "ns", "nz"] {
        respelling = respeller.respell("{onset}{vowel.symbols[0]}{coda}")
        if respelling.key.any(line => line.letters is "ff" | "tth" | "nn") {
          found.push(respelling.text)
        }
      }
    }
  }

  expect found == ["off", "botth", "sonn", "tonn", "wonn"]
}

test "no consonant is read as part of the vowel before it" {
  scheme = respell.english()
  respeller = Respeller(scheme)
  vowels = scheme.sounds.filter(sound => sound.kind is :vowel | :short_vowel)
  spellings = vowels.flat_map(vowel => vowel.spellings.map(spelling => spelling.letters))

  // An r is meant to color its vowel.
  consonants = scheme.sounds.filter(sound => sound.kind == :consonant and sound.symbols[0] != "r")
  var merged = List<Text>()
  for vowel in vowels {
    for consonant in consonants {
      syllable = respeller.respell("t{vowel.symbols[0]}{consonant.symbols[0]}").words[0][0]
      own = syllable.sounds[1].letters
      letters = own + syllable.sounds[2].letters
      if spellings.any(other => other.size > own.size and letters.starts_with(other)) {
        merged.push(letters)
      }
    }
  }

  expect merged == []
}
