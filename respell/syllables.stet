// Spells one syllable of a word.

part of respell

fn Respeller.spell_syllable(self, word: [Phone], span: Span) -> Syllable {
  proved require syllables.has_one_nucleus(word, span)
  proved require every phone in word { @inventory.has_sound(phone.sound, phone.kind) }
  claim never panics except [misleading.faults_after]
  claim @fills(result, word, span)
  claim @is_well_spelled(result, word[span.start..span.end], span.start == 0, span.end == word.size)

  own = word[span.start..span.end]
  offers = List.filled_by(own.size, at => @offer_for(word, span, span.start + at))
  chosen = @inventory.avoider.choose(offers)
  syllable = Syllable {
    sounds: List.filled_by(own.size, at => @spelled_sound(own[at], chosen[at])),
    stress: word[span.nucleus].stress,
    misleading: @inventory.avoider.found_in(chosen.join("")),
  }

  spec is_first = span.start == 0
  spec is_last = span.end == word.size
  prove @fills(syllable, word, span)
  prove syllable.sounds.map(sound => sound.letters) == chosen
  prove chosen.join("") == misleading.letters_of(chosen) by { join_gives_letters(chosen) }
  prove every at in 0..own.size {
    place_of(syllable, at, is_first, is_last) == positions.place_in(word, span, span.start + at)
  }

  prove misleading.house_of(offers) == own.map(phone => @house_spelling(phone))
  prove every other: List<Text> {
    @may_spell(other, syllable, own, is_first, is_last) == misleading.is_choice(other, offers)
  }

  syllable
}

// The table's spellings stay on offer after a house spelling, to avoid a misleading sequence.
fn Respeller.offer_for(self, word: [Phone], span: Span, at: Size) -> Offer {
  proved require span.start <= at < span.end <= word.size

  sound = word[at].sound
  spellings = positions.offered(@inventory.sounds[sound].spellings, word, span, at)
  house = @inventory.house_spellings.get(sound) else return Offer { spellings }
  Offer { spellings: [house] + spellings, house }
}

fn Respeller.spelled_sound(self, phone: Phone, letters: Str) -> SpelledSound {
  sound = @inventory.sounds[phone.sound]
  SpelledSound { symbol: sound.symbols[0], kind: phone.kind, letters, example: sound.example }
}

fn Syllable.letters(self) -> Text {
  claim result == @sounds.flat_map(sound => sound.letters.bytes)

  @sounds.map(sound => sound.letters).join("")
}

// Whether the syllable is this span of the word, spelled out.
spec fn Respeller.fills(self, syllable: Syllable, word: [Phone], span: Span) -> Bool {
  span.start <= span.nucleus < span.end <= word.size
    and @spells_each(syllable.sounds, word[span.start..span.end])
    and has_one_nucleus(syllable)
    and nucleus_of(syllable) == span.nucleus - span.start
    and syllable.stress == word[span.nucleus].stress
}

spec fn Respeller.spells_each(self, sounds: [SpelledSound], word: [Phone]) -> Bool {
  sounds.size == word.size and every at, sound in sounds { @spells(sound, word[at]) }
}

// Whether this is the phone's sound, with its house spelling or one of the table's.
spec fn Respeller.spells(self, spelled: SpelledSound, phone: Phone) -> Bool {
  sound = @inventory.sounds.get(phone.sound) else return false
  sound.symbols.first() == spelled.symbol
    and spelled.kind == phone.kind
    and spelled.example == sound.example
    and (@house_spelling(phone) == spelled.letters
      or any spelling in sound.spellings { spelling.letters == spelled.letters })
}

spec fn Respeller.house_spelling(self, phone: Phone) -> Text? {
  @inventory.house_spellings.get(phone.sound)
}

spec fn has_one_nucleus(syllable: Syllable) -> Bool {
  syllable.sounds.count(sound => sound.kind != :consonant) == 1
}

spec fn nucleus_of(syllable: Syllable) -> Int {
  claim 0 <= result <= syllable.sounds.size

  syllable.sounds.find_where(sound => sound.kind != :consonant) else 0
}

// Rule 4 of NOTES.md. The syllable's spellings suit their positions, it names just the misleading
// sequences that it has, and no other suitable spellings would have fewer. Of those that would have
// as few, none keeps more house spellings.
spec fn Respeller.is_well_spelled(
  self,
  syllable: Syllable,
  phones: [Phone],
  is_first: Bool,
  is_last: Bool,
) -> Bool {
  opaque

  avoider = @inventory.avoider
  chosen = syllable.sounds.map(sound => sound.letters)
  house = phones.map(phone => @house_spelling(phone))
  @may_spell(chosen, syllable, phones, is_first, is_last)
    and syllable.misleading == avoider.found(misleading.letters_of(chosen))
    and every other: List<Text> {
      if @may_spell(other, syllable, phones, is_first, is_last) {
        count = avoider.found(misleading.letters_of(other)).size
        syllable.misleading.size < count
          or (syllable.misleading.size == count
            and misleading.departures(chosen, house) <= misleading.departures(other, house))
      }
    }
    and avoider.departs_only_to_avoid(chosen, house)
}

// Whether each of these is its sound's house spelling, or one that the table offers for its place.
spec fn Respeller.may_spell(
  self,
  spellings: [Text],
  syllable: Syllable,
  phones: [Phone],
  is_first: Bool,
  is_last: Bool,
) -> Bool {
  spellings.size == phones.size and every at, letters in spellings {
    @inventory.sounds.get(phones[at].sound) is some(sound)
      and (@house_spelling(phones[at]) == letters
        or positions.is_offered(
          letters,
          sound.spellings,
          place_of(syllable, at, is_first, is_last),
        ))
  }
}

spec fn place_of(syllable: Syllable, at: Int, is_first: Bool, is_last: Bool) -> Place {
  Place {
    before: at,
    after: syllable.sounds.size - at - 1,
    past_nucleus: at - nucleus_of(syllable),
    has_short_vowel: syllable.sounds.get(nucleus_of(syllable)) is some(sound)
      and sound.kind == :short_vowel,
    is_in_first_syllable: is_first,
    is_in_last_syllable: is_last,
  }
}
