// Divides a word into syllables, and spells each of them.

part of respell

fn Respeller.spell_word(self, word: [Phone]) -> List<Syllable> {
  proved require word.any(phone => phone.kind != :consonant)
  proved require every phone in word { @inventory.has_sound(phone.sound, phone.kind) }
  claim never panics except [misleading.faults_after]
  claim @respells(result, word)
  claim @is_well_divided(result)

  spans = syllables.divide(word, @inventory.onsets)
  var spelled = List<Syllable>()
  for at, span in spans {
    invariant @spells_each(sounds_of(spelled), word[..if at == 0 { 0 } else { spans[at - 1].end }])
    invariant spelled.size == at
    invariant every i in 0..at {
      @fills(spelled[i], word, spans[i]) and start_of(spelled, i) == spans[i].start
    }

    invariant every i in 0..at {
      @is_well_spelled(spelled[i], word[spans[i].start..spans[i].end], i == 0, i == spans.size - 1)
    }

    spelled.push(@spell_syllable(word, span))
  }

  prove every i in 1..spelled.size { @may_follow(spelled[i], spelled[i - 1]) } by {
    boundary_does_no_harm(self, word, spelled[i - 1], spans[i - 1], spelled[i], spans[i])
  }

  spelled
}

// The syllables hold each phone once and in order, have the stress of their nuclei, are spelled as
// well as the table allows, and are divided where the rules say.
spec fn Respeller.respells(self, word: [Syllable], phones: [Phone]) -> Bool {
  word.size > 0
    and @spells_each(sounds_of(word), phones)
    and (every at, syllable in word {
      phones.get(start_of(word, at) + nucleus_of(syllable)) is some(phone)
        and syllable.stress == phone.stress
    })
    and (every at, syllable in word {
      start = start_of(word, at)
      0 <= start <= phones.size - syllable.sounds.size
        and @is_well_spelled(
          syllable,
          phones[start..start + syllable.sounds.size],
          at == 0,
          at == word.size - 1,
        )
    })
    and every at in 1..word.size {
      syllables.is_right_boundary(
        phones,
        start_of(word, at - 1) + nucleus_of(word[at - 1]),
        start_of(word, at),
        start_of(word, at) + nucleus_of(word[at]),
        @inventory.onsets,
      )
    }
}

// How many sounds come before the syllable word[at].
spec fn start_of(word: [Syllable], at: Int) -> Int {
  if 0 <= at <= word.size { word[..at].sum(syllable => syllable.sounds.size) } else { 0 }
}

// Rules 2 and 3 of NOTES.md, as a reader of the syllables would check them.
spec fn Respeller.is_well_divided(self, word: [Syllable]) -> Bool {
  (every syllable in word { has_one_nucleus(syllable) })
    and every at in 1..word.size { @may_follow(word[at], word[at - 1]) }
}

spec fn Respeller.may_follow(self, syllable: Syllable, previous: Syllable) -> Bool {
  onset = syllable.sounds[..nucleus_of(syllable)]
  onset.is_empty() or (@may_begin_syllable(onset) and not ends_in_stressed_short_vowel(previous))
}

spec fn ends_in_stressed_short_vowel(syllable: Syllable) -> Bool {
  syllable.stress != :unstressed
    and syllable.sounds.last() is some(last)
    and last.kind == :short_vowel
}

spec fn Respeller.may_begin_syllable(self, consonants: [SpelledSound]) -> Bool {
  if consonants.size == 1 {
    return any index in 0..@inventory.sounds.size {
      @is_sound(consonants[0], index) and not @inventory.onsets.coda_only.has(index)
    }
  }

  any cluster in @inventory.onsets.clusters { @are_sounds(consonants, cluster) }
}

// Rule 1 of NOTES.md. The written sounds are all here, and only a listed pair is here as one.
spec fn Respeller.has_each_sound(self, sounds: [SpelledSound], written: [Size]) -> Bool {
  any read: [Size] {
    @are_sounds(sounds, read) and @inventory.pairs.accounts_for(read, written)
  }
}

// Whether these are the sounds that have these indexes in the table.
spec fn Respeller.are_sounds(self, sounds: [SpelledSound], indexes: [Size]) -> Bool {
  sounds.size == indexes.size and every at, index in indexes { @is_sound(sounds[at], index) }
}

spec fn Respeller.is_sound(self, spelled: SpelledSound, index: Int) -> Bool {
  @inventory.sounds.get(index) is some(sound) and sound.symbols.first() == spelled.symbol
}

spec fn sounds_of(word: [Syllable]) -> [SpelledSound] { word.flat_map(syllable => syllable.sounds) }

spec fn text_of(words: [List<Syllable>]) -> [u8] {
  words.map(word => word.map(syllable => syllable.text()).join("-")).join(" ")
}
