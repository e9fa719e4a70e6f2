// The places in a syllable that a spelling may be meant for.

import ./phones { Kind, Phone }
import ./syllables { Span }

pub type Position =
  | anywhere
  | onset              // A consonant before its syllable's vowel.
  | coda               // A consonant after its syllable's vowel.
  | after_short_vowel  // A consonant that directly follows a short vowel in its syllable.
  | open               // A vowel that ends its syllable.
  | closed             // A vowel that doesn't end its syllable.
  | alone              // A vowel that is the whole syllable.
  | syllable_start
  | syllable_end
  | word_start
  | word_end

pub data Spelling { letters: Text, position: Position = :anywhere }

// Returns the spellings that suit word[at], in the table's order.
pub fn offered(spellings: [Spelling], word: [Phone], syllable: Span, at: Size) -> List<Text> {
  require at < word.size and syllable.nucleus < word.size
  require word[at].kind.is_nucleus() == (at == syllable.nucleus)
  require syllable.start <= at < syllable.end <= word.size
  claim if is_complete(spellings, word[at].kind) { not result.is_empty() }

  spec place = place_in(word, syllable, at)

  claim every letters in result { is_offered(letters, spellings, place) }
  claim every spelling in spellings {
    if suits(spelling.position, place) { result.has(spelling.letters) }
  }

  spellings.filter(each => each.position.holds(word, syllable, at)).map(each => each.letters)
}

fn Position.holds(self, word: [Phone], syllable: Span, at: Size) -> Bool {
  is_first = at == syllable.start
  is_last = at + 1 == syllable.end
  match self {
    :anywhere => true
    :onset => at < syllable.nucleus
    :coda => at > syllable.nucleus
    :after_short_vowel => at == syllable.nucleus + 1 and word[syllable.nucleus].kind == :short_vowel
    :open => at == syllable.nucleus and is_last
    :closed => at == syllable.nucleus and not is_last
    :alone => is_first and is_last
    :syllable_start => is_first
    :syllable_end => is_last
    :word_start => at == 0
    :word_end => at + 1 == word.size
  }
}

// Whether a sound of this kind can ever be in this position.
pub fn Position.admits(self, kind: Kind) -> Bool {
  match self {
    :onset | :coda | :after_short_vowel => not kind.is_nucleus()
    :open | :closed | :alone => kind.is_nucleus()
    :anywhere | :syllable_start | :syllable_end | :word_start | :word_end => true
  }
}

// Whether a sound has a spelling wherever it may turn up.
pub fn is_complete(spellings: [Spelling], kind: Kind) -> Bool {
  if has(spellings, :anywhere) { return true }
  if not kind.is_nucleus() { return has(spellings, :onset) and has(spellings, :coda) }
  has(spellings, :closed) and (has(spellings, :open) or has(spellings, :syllable_end))
}

fn has(spellings: [Spelling], position: Position) -> Bool {
  spellings.any(each => each.position == position)
}

// Where a sound is. Its syllable has this many sounds before and after it.
pub spec data Place {
  before: Int,
  after: Int,
  past_nucleus: Int,  // This is 0 for the nucleus, and negative before it.
  has_short_vowel: Bool,
  is_in_first_syllable: Bool,
  is_in_last_syllable: Bool,
}

pub spec fn place_in(word: [Phone], syllable: Span, at: Int) -> Place {
  Place {
    before: at - syllable.start,
    after: syllable.end - at - 1,
    past_nucleus: at - syllable.nucleus,
    has_short_vowel: word.get(syllable.nucleus) is some(phone) and phone.kind == :short_vowel,
    is_in_first_syllable: syllable.start == 0,
    is_in_last_syllable: syllable.end == word.size,
  }
}

pub spec fn is_offered(letters: [u8], spellings: [Spelling], place: Place) -> Bool {
  any spelling in spellings {
    spelling.letters == letters and suits(spelling.position, place)
  }
}

// The table of positions in README.md.
spec fn suits(position: Position, place: Place) -> Bool {
  match position {
    :anywhere => true
    :onset => place.past_nucleus < 0
    :coda => place.past_nucleus > 0
    :after_short_vowel => place.past_nucleus == 1 and place.has_short_vowel
    :open => place.past_nucleus == 0 and place.after == 0
    :closed => place.past_nucleus == 0 and place.after > 0
    :alone => place.before == 0 and place.after == 0
    :syllable_start => place.before == 0
    :syllable_end => place.after == 0
    :word_start => place.before == 0 and place.is_in_first_syllable
    :word_end => place.after == 0 and place.is_in_last_syllable
  }
}
