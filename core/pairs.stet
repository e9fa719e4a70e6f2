// Reads two vowels as one where the scheme pairs them, as English does the ɪ and ə of "beard".
//
// This can't be left to the search for symbols, since it depends on the rest of the word.

import ./phones { Kind, Phone }

// For the sounds of each pair, the sound and kind of the vowel that they may become.
pub data Pairs { vowels: Map<(Size, Size), (Size, Kind)> = Map() }

// Returns the word with one vowel in place of each pair that's said as one.
pub fn Pairs.join(self, word: [Phone]) -> List<Phone> {
  has_two_nuclei = word.count(phone => phone.kind.is_nucleus()) == 2
  var joined = List<Phone>(), at: Size = 0
  while at < word.size {
    decreases word.size - at

    if at + 1 < word.size and @one_vowel(word[at], word[at + 1], has_two_nuclei) is some(vowel) {
      joined.push(vowel)
      at += 2
    } else {
      joined.push(word[at])
      at += 1
    }
  }

  joined
}

// Returns none if these neighbors stay as they are.
fn Pairs.one_vowel(self, first: Phone, second: Phone, has_two_nuclei: Bool) -> Phone? {
  // A stress mark between two vowels isn't a break, and only shows as the second one's stress.
  if second.follows_break or second.stress != :unstressed { return none }
  if first.stress == :unstressed and not has_two_nuclei { return none }

  (sound, kind) = try @vowels.get((first.sound, second.sound))
  Phone { ..first, sound, kind }
}
