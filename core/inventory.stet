// Checks a scheme, and indexes it for the steps of respelling. A mistake in a scheme is reported
// here, and not later by whichever word happens to meet it. Each kind of line is checked in a part
// of its own.

part inventory/errors, inventory/sounds, inventory/symbols, inventory/onsets, inventory/pairs
part inventory/syllabics, inventory/stand_ins, inventory/house_spellings

import unicode
import ./misleading { Avoider, Misleading }
import ./pairs { Pairs }
import ./phones { Kind }
import ./positions { Position, is_complete }
import ./scheme { CodaPair, HouseSpelling, Scheme, Sound, StandIn, SyllabicForm, VowelPair }
import ./syllabics { Syllabics }
import ./syllables { Onsets }
import ./symbols { Meaning, Symbols, is_written, keys_of }

pub type Inventory {
  pub readonly sounds: List<Sound>,
  pub readonly symbols: Symbols,
  pub readonly syllabics: Syllabics,
  pub readonly pairs: Pairs,
  pub readonly onsets: Onsets,
  pub readonly avoider: Avoider,
  pub readonly stand_ins: Map<Text, Text>,        // By the key of each one's glyph.
  pub readonly house_spellings: Map<Size, Text>,  // By the index of each one's sound.
}
  // Whatever sound a word has, it can be spelled wherever it is.
  claim every sound in @sounds {
    sound.symbols.size > 0 and is_complete(sound.spellings, sound.kind)
  }
  claim every keys: List<Text> {
    if @symbols.meaning_of(keys) is some(:sound(index, kind)) {
      @sounds.get(index) is some(sound) and sound.kind == kind
    }
  }
  claim every _, vowel in @pairs.vowels {
    vowel.1 != :consonant and @sounds.get(vowel.0) is some(sound) and sound.kind == vowel.1
  }
  claim every _, form in @syllabics.forms {
    @sounds.get(form) is some(sound) and sound.kind == :syllabic_consonant
  }

pub fn Inventory.new(scheme: Scheme) -> Inventory {
  claim if succeeds { result.follows(scheme) }

  sounds = scheme.sounds.map(sound => checked_sound(sound))
  symbols = symbols_of(scheme)
  onsets = onsets_of(scheme, symbols)
  sequences =
    scheme.misleading.map(one => Misleading { ..one, letters: checked_letters(one.letters) })
  pairs = pairs_of(scheme, symbols)
  syllabics = syllabics_of(scheme, symbols)
  stand_ins = stand_ins_of(scheme)
  house_spellings = house_spellings_of(scheme, symbols)
  avoider = Avoider(sequences)
  Inventory { sounds, symbols, syllabics, pairs, onsets, avoider, stand_ins, house_spellings }
}

pub spec fn Inventory.has_sound(self, index: Int, kind: Kind) -> Bool {
  @sounds.get(index) is some(sound) and sound.kind == kind
}

// The inventory has all that the scheme lists, and nothing else.
pub spec fn Inventory.follows(self, scheme: Scheme) -> Bool {
  @sounds.size == scheme.sounds.size
    and (every at, sound in @sounds { is_copy_of(sound, scheme.sounds[at]) })
    and knows_all(@symbols, scheme, scheme.sounds.size)
    and knows_only(@symbols, scheme)
    and has_pairs(@pairs, pairs_in(scheme), @symbols)
    and are_syllabics_of(@syllabics, scheme, @symbols)
    and has_stand_ins(@stand_ins, scheme.stand_ins)
    and has_house_spellings(@house_spellings, scheme.house_spellings, @symbols)
    and are_onsets_of(@onsets, scheme, @symbols)
    and any sequences: List<Misleading> {
      @avoider.lists(sequences) and are_copies_of(sequences, scheme.misleading)
    }
}
