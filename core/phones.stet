// The sounds of a word, as the rules for dividing and spelling see them.

// A syllabic consonant, such as the n of "button", takes the place of a vowel.
pub type Kind = consonant | vowel | short_vowel | syllabic_consonant

pub type Stress = unstressed | secondary | primary

// One occurrence of a sound in a word.
pub data Phone {
  sound: Size,  // The sound's index in the user's table.
  kind: Kind,
  stress: Stress = :unstressed,  // A syllable's stress is kept on its nucleus.
  follows_break: Bool = false,   // The transcription begins a syllable here.
}

// A nucleus is the sound that a syllable is built around.
pub fn Kind.is_nucleus(self) -> Bool {
  claim result == (self is :vowel | :short_vowel | :syllabic_consonant)

  self != :consonant
}
