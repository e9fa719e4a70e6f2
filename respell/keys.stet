// Makes the key for some respelled words.

part of respell

fn sounds_in(words: [List<Syllable>]) -> List<SpelledSound> {
  claim result == words.flat_map(word => sounds_of(word))

  words.flat_map(word => word.flat_map(syllable => syllable.sounds))
}

// Lists each spelling of each sound once, in order of first use.
fn key_for(sounds: [SpelledSound]) -> List<SpelledSound> {
  claim is_key_for(result, sounds)

  Set.of(sounds).keys()
}

// The key has each of these sounds once, in order of first use, and nothing else.
spec fn is_key_for(key: [SpelledSound], sounds: [SpelledSound]) -> Bool {
  (every sound in sounds { key.has(sound) })
    and (every line in key { sounds.has(line) })
    and every at in 1..key.size {
      (sounds.find(key[at - 1]) else 0) < (sounds.find(key[at]) else 0)
    }
}

spec fn is_in_key_order(first: SpelledSound, second: SpelledSound) -> Bool {
  first.letters < second.letters
    or (first.letters == second.letters and first.symbol <= second.symbol)
}
