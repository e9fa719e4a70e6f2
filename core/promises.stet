// The terms that the claims in respell.stet are written in. None of this is built.

part of respell

// Whether this is the phone's sound, with its house spelling or one of the table's.
spec fn Respeller.spells(self, spelled: SpelledSound, phone: Phone) -> Bool {
  sound = @inventory.sounds.get(phone.sound) else return false
  sound.symbols.first() == spelled.symbol
    and spelled.kind == phone.kind
    and spelled.example == sound.example
    and (@house_spelling(phone) == spelled.letters
      or any spelling in sound.spellings { spelling.letters == spelled.letters })
}

spec fn Respeller.house_spelling(self, phone: Phone) -> Text? {
  @inventory.house_spellings.get(phone.sound)
}

spec fn Respeller.spells_each(self, sounds: [SpelledSound], word: [Phone]) -> Bool {
  sounds.size == word.size and every at, sound in sounds { @spells(sound, word[at]) }
}

spec fn sounds_of(word: [Syllable]) -> [SpelledSound] { word.flat_map(syllable => syllable.sounds) }

spec fn has_one_nucleus(syllable: Syllable) -> Bool {
  syllable.sounds.count(sound => sound.kind != :consonant) == 1
}

// Whether the syllable is this span of the word, spelled out.
spec fn Respeller.fills(self, syllable: Syllable, word: [Phone], span: Span) -> Bool {
  span.start <= span.nucleus < span.end <= word.size
    and @spells_each(syllable.sounds, word[span.start..span.end])
    and has_one_nucleus(syllable)
    and nucleus_of(syllable) == span.nucleus - span.start
    and syllable.stress == word[span.nucleus].stress
}

// The syllables hold each phone once and in order, have the stress of their nuclei, are spelled as
// well as the table allows, and are divided where the rules say.
spec fn Respeller.respells(self, word: [Syllable], phones: [Phone]) -> Bool {
  word.size > 0
    and @spells_each(sounds_of(word), phones)
    and (every at, syllable in word {
      phones.get(start_of(word, at) + nucleus_of(syllable)) is some(phone)
        and syllable.stress == phone.stress
    })
    and (every at, syllable in word {
      start = start_of(word, at)
      0 <= start <= phones.size - syllable.sounds.size
        and @is_well_spelled(
          syllable,
          phones[start..start + syllable.sounds.size],
          at == 0,
          at == word.size - 1,
        )
    })
    and every at in 1..word.size {
      syllables.is_right_boundary(
        phones,
        start_of(word, at - 1) + nucleus_of(word[at - 1]),
        start_of(word, at),
        start_of(word, at) + nucleus_of(word[at]),
        @inventory.onsets,
      )
    }
}

// Rule 4 of NOTES.md. The syllable's spellings suit their positions, it names just the misleading
// sequences that it has, and no other suitable spellings would have fewer. Of those that would have
// as few, none keeps more house spellings.
spec fn Respeller.is_well_spelled(
  self,
  syllable: Syllable,
  phones: [Phone],
  is_first: Bool,
  is_last: Bool,
) -> Bool {
  opaque

  avoider = @inventory.avoider
  chosen = syllable.sounds.map(sound => sound.letters)
  house = phones.map(phone => @house_spelling(phone))
  @may_spell(chosen, syllable, phones, is_first, is_last)
    and syllable.misleading == avoider.found(misleading.letters_of(chosen))
    and every other: List<Text> {
      if @may_spell(other, syllable, phones, is_first, is_last) {
        count = avoider.found(misleading.letters_of(other)).size
        syllable.misleading.size < count
          or (syllable.misleading.size == count
            and misleading.departures(chosen, house) <= misleading.departures(other, house))
      }
    }
    and avoider.departs_only_to_avoid(chosen, house)
}

// Whether each of these is its sound's house spelling, or one that the table offers for its place.
spec fn Respeller.may_spell(
  self,
  spellings: [Text],
  syllable: Syllable,
  phones: [Phone],
  is_first: Bool,
  is_last: Bool,
) -> Bool {
  spellings.size == phones.size and every at, letters in spellings {
    @inventory.sounds.get(phones[at].sound) is some(sound)
      and (@house_spelling(phones[at]) == letters
        or positions.is_offered(
          letters,
          sound.spellings,
          place_of(syllable, at, is_first, is_last),
        ))
  }
}

spec fn place_of(syllable: Syllable, at: Int, is_first: Bool, is_last: Bool) -> Place {
  Place {
    before: at,
    after: syllable.sounds.size - at - 1,
    past_nucleus: at - nucleus_of(syllable),
    has_short_vowel: syllable.sounds.get(nucleus_of(syllable)) is some(sound)
      and sound.kind == :short_vowel,
    is_in_first_syllable: is_first,
    is_in_last_syllable: is_last,
  }
}

// How many sounds come before the syllable word[at].
spec fn start_of(word: [Syllable], at: Int) -> Int {
  if 0 <= at <= word.size { word[..at].sum(syllable => syllable.sounds.size) } else { 0 }
}

spec fn nucleus_of(syllable: Syllable) -> Int {
  claim 0 <= result <= syllable.sounds.size

  syllable.sounds.find_where(sound => sound.kind != :consonant) else 0
}

// Rules 2 and 3 of NOTES.md, as a reader of the syllables would check them.
spec fn Respeller.is_well_divided(self, word: [Syllable]) -> Bool {
  (every syllable in word { has_one_nucleus(syllable) })
    and every at in 1..word.size { @may_follow(word[at], word[at - 1]) }
}

spec fn Respeller.may_follow(self, syllable: Syllable, previous: Syllable) -> Bool {
  onset = syllable.sounds[..nucleus_of(syllable)]
  onset.is_empty() or (@may_begin_syllable(onset) and not ends_in_stressed_short_vowel(previous))
}

spec fn ends_in_stressed_short_vowel(syllable: Syllable) -> Bool {
  syllable.stress != :unstressed
    and syllable.sounds.last() is some(last)
    and last.kind == :short_vowel
}

spec fn Respeller.may_begin_syllable(self, consonants: [SpelledSound]) -> Bool {
  if consonants.size == 1 {
    return any index in 0..@inventory.sounds.size {
      @is_sound(consonants[0], index) and not @inventory.onsets.coda_only.has(index)
    }
  }

  any cluster in @inventory.onsets.clusters { @are_sounds(consonants, cluster) }
}

// Rule 1 of NOTES.md. The written sounds are all here, and only a listed pair is here as one.
spec fn Respeller.has_each_sound(self, sounds: [SpelledSound], written: [Size]) -> Bool {
  any read: [Size] {
    @are_sounds(sounds, read) and @inventory.pairs.accounts_for(read, written)
  }
}

// Whether these are the sounds that have these indexes in the table.
spec fn Respeller.are_sounds(self, sounds: [SpelledSound], indexes: [Size]) -> Bool {
  sounds.size == indexes.size and every at, index in indexes { @is_sound(sounds[at], index) }
}

spec fn Respeller.is_sound(self, spelled: SpelledSound, index: Int) -> Bool {
  @inventory.sounds.get(index) is some(sound) and sound.symbols.first() == spelled.symbol
}

spec fn text_of(words: [List<Syllable>]) -> [u8] {
  words.map(word => word.map(syllable => syllable.text()).join("-")).join(" ")
}

// The key has each of these sounds once, in order of first use, and nothing else.
spec fn is_key_for(key: [SpelledSound], sounds: [SpelledSound]) -> Bool {
  (every sound in sounds { key.has(sound) })
    and (every line in key { sounds.has(line) })
    and every at in 1..key.size {
      (sounds.find(key[at - 1]) else 0) < (sounds.find(key[at]) else 0)
    }
}

spec fn is_in_key_order(first: SpelledSound, second: SpelledSound) -> Bool {
  first.letters < second.letters
    or (first.letters == second.letters and first.symbol <= second.symbol)
}

// What `respell` gives for a variant's full transcription and then its short one, if it accepts
// them.
spec fn Respeller.readings_in(self, variant: Variant) -> [Respelling] {
  (if @respell(variant.full) returns full { [full] } else { [] })
    + if variant.short is some(text) and @respell(text) returns short { [short] } else { [] }
}

spec fn first_of_each_text(readings: [Respelling]) -> [Respelling] {
  claim result.all_distinct(reading => reading.text)
  claim every reading in readings { result.any(kept => kept.text == reading.text) }

  last = readings.last() else return []
  before = first_of_each_text(readings[..readings.size - 1])
  if before.any(earlier => earlier.text == last.text) { before } else { before + [last] }
}

spec fn Respeller.shown_for(self, variants: [Variant]) -> [Respelling] {
  first_of_each_text(variants.flat_map(variant => @readings_in(variant)))
}

spec fn Respeller.has_full_readings(self, shown: [Respelling], variants: [Variant]) -> Bool {
  every variant in variants {
    @respell(variant.full) returns full and shown.any(reading => reading.text == full.text)
  }
}

spec fn shows_its_readings(entry: Entry) -> Bool {
  words = entry.readings.flat_map(reading => reading.words)
  entry.text == entry.readings.map(reading => reading.text).join(" or ")
    and is_key_for(entry.key, words.flat_map(word => sounds_of(word)))
}
