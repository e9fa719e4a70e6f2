// Checks a scheme's `clusters` and `coda_only` lines.

part of inventory

fn onsets_of(scheme: Scheme, symbols: Symbols) -> Onsets {
  claim if succeeds { are_onsets_of(result, scheme, symbols) }

  var onsets = Onsets {}
  for symbol in scheme.coda_only {
    some([sound]) = consonants_in(symbol, symbols) else fail SchemeError.not_a_consonant(symbol)
    onsets.coda_only.push(sound)
  }

  for cluster in scheme.clusters {
    sounds = consonants_in(cluster, symbols) else fail SchemeError.invalid_cluster(cluster)
    if sounds.is_empty() or onsets.coda_only.has(sounds[0]) {
      fail SchemeError.invalid_cluster(cluster)
    }

    onsets.clusters.push(sounds)
  }

  onsets
}

// Returns none if the text holds anything else. A break just keeps symbols apart, as in "t.s".
fn consonants_in(text: Str, symbols: Symbols) -> List<Size>? {
  var sounds = List<Size>()
  for token in symbols.scan(keys_of(text)) {
    match try token.meaning {
      :sound(sound, :consonant) => sounds.push(sound)
      :syllable_break => {}
      else => return none
    }
  }

  sounds
}

spec fn are_onsets_of(onsets: Onsets, scheme: Scheme, symbols: Symbols) -> Bool {
  onsets.clusters.size == scheme.clusters.size
    and (every at, cluster in onsets.clusters {
      consonants_in(scheme.clusters[at], symbols) == cluster
    })
    and onsets.coda_only.size == scheme.coda_only.size
    and every at, sound in onsets.coda_only {
      consonants_in(scheme.coda_only[at], symbols) is some([only]) and only == sound
    }
}
