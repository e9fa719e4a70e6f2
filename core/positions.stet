// The places in a syllable that a spelling may be meant for.

import ./phones { Kind, Phone }
import ./syllables { Span }

pub type Position =
  | anywhere
  | onset              // A consonant before its syllable's vowel.
  | coda               // A consonant after its syllable's vowel.
  | after_short_vowel  // A consonant that directly follows a short vowel in its syllable.
  | open               // A vowel that ends its syllable.
  | closed             // A vowel that doesn't end its syllable.
  | alone              // A vowel that is the whole syllable.
  | syllable_start
  | syllable_end
  | word_start
  | word_end

pub data Spelling { letters: Text, position: Position = :anywhere }

// Returns the spellings that suit word[at], in the table's order.
pub fn offered(spellings: [Spelling], word: [Phone], syllable: Span, at: Size) -> List<Text> {
  require at < word.size and syllable.nucleus < word.size
  require word[at].kind.is_nucleus() == (at == syllable.nucleus)
  claim if is_complete(spellings, word[at].kind) { not result.is_empty() }

  spellings.filter(each => each.position.holds(word, syllable, at)).map(each => each.letters)
}

fn Position.holds(self, word: [Phone], syllable: Span, at: Size) -> Bool {
  is_first = at == syllable.start
  is_last = at + 1 == syllable.end
  match self {
    :anywhere => true
    :onset => at < syllable.nucleus
    :coda => at > syllable.nucleus
    :after_short_vowel => at == syllable.nucleus + 1 and word[syllable.nucleus].kind == :short_vowel
    :open => at == syllable.nucleus and is_last
    :closed => at == syllable.nucleus and not is_last
    :alone => is_first and is_last
    :syllable_start => is_first
    :syllable_end => is_last
    :word_start => at == 0
    :word_end => at + 1 == word.size
  }
}

// Whether a sound of this kind can ever be in this position.
pub fn Position.admits(self, kind: Kind) -> Bool {
  match self {
    :onset | :coda | :after_short_vowel => not kind.is_nucleus()
    :open | :closed | :alone => kind.is_nucleus()
    :anywhere | :syllable_start | :syllable_end | :word_start | :word_end => true
  }
}

// Whether a sound has a spelling wherever it may turn up.
pub fn is_complete(spellings: [Spelling], kind: Kind) -> Bool {
  if has(spellings, :anywhere) { return true }
  if not kind.is_nucleus() { return has(spellings, :onset) and has(spellings, :coda) }
  has(spellings, :closed) and (has(spellings, :open) or has(spellings, :syllable_end))
}

fn has(spellings: [Spelling], position: Position) -> Bool {
  spellings.any(each => each.position == position)
}
