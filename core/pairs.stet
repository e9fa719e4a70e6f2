// Reads two sounds as one vowel where the scheme pairs them. A pair is either a vowel pair, such as
// the ɪ and ə of British "beard", or a coda pair, such as the ɪ and r of American "beard".
//
// This can't be left to the search for symbols, since it depends on the rest of the word.

part proofs/pairs

import ./phones { Kind, Phone, Stress }
import ./transcription { indexes_of }

// For the sounds of each pair, the sound and kind of the vowel that they may become. The second
// sound is a vowel in a vowel pair, and a plain consonant in a coda pair.
pub data Pairs { vowels: Map<(Size, Size), (Size, Kind)> = Map() }

// Returns the word with one vowel in place of each pair that's said as one.
pub fn Pairs.join(self, word: [Phone]) -> List<Phone> {
  claim never panics
  claim result == @joined(word, 0)

  // Whatever is joined, no sound is lost, and nor is a break or a stress.
  claim @accounts_for(indexes_of(result), indexes_of(word))
  claim marks_of(result) == marks_of(word)

  // What's returned can be spelled, if the word could.
  claim every phone in result { word.has(phone) or @makes(phone.sound, phone.kind) }
  claim if @makes_only_vowels() and word.any(phone => phone.kind != :consonant) {
    result.any(phone => phone.kind != :consonant)
  }

  has_two_nuclei = word.count(phone => phone.kind.is_nucleus()) == 2
  var joined = List<Phone>(), at: Size = 0
  while at < word.size {
    invariant at <= word.size and joined + @joined(word, at) == @joined(word, 0)
    invariant @accounts_for(indexes_of(joined), indexes_of(word[..at]))
    invariant marks_of(joined) == marks_of(word[..at])
    invariant every phone in joined { word.has(phone) or @makes(phone.sound, phone.kind) }
    invariant if @makes_only_vowels() and word[..at].any(phone => phone.kind != :consonant) {
      joined.any(phone => phone.kind != :consonant)
    }

    decreases word.size - at

    if @one_vowel(word[at..], has_two_nuclei) is some(vowel) {
      // Without these two steps, the invariants take a long search, which an importer may not
      // finish.
      prove @joined(word, at) == [vowel] + @joined(word, at + 2)
      prove marks_of(word[..at + 2]) == marks_of(word[..at]) + marks_of([vowel])
      joined.push(vowel)
      at += 2
    } else {
      joined.push(word[at])
      at += 1
    }
  }

  joined
}

// Returns none if the first two phones of the rest of a word stay as they are.
fn Pairs.one_vowel(self, rest: [Phone], has_two_nuclei: Bool) -> Phone? {
  [first, second, ..] = rest else return none

  // A stress mark between two vowels isn't a break, and only shows as the second one's stress.
  if second.follows_break or second.stress != :unstressed { return none }

  may_join = if second.kind.is_nucleus() {
    may_join_vowel_pair(first, has_two_nuclei)
  } else {
    may_join_coda_pair(rest.get(2))
  }

  if not may_join { return none }
  (sound, kind) = try @vowels.get((first.sound, second.sound))
  Phone { ..first, sound, kind }
}

// A vowel pair is one vowel if it's stressed, or is all the vowels of its word. So "beard" has one
// syllable, and "India" has three.
fn may_join_vowel_pair(first: Phone, has_two_nuclei: Bool) -> Bool {
  first.stress != :unstressed or has_two_nuclei
}

// A coda pair is one vowel unless a nucleus comes next. So "hair" has no r of its own, and "merry"
// has one.
fn may_join_coda_pair(next: Phone?) -> Bool {
  not (next is some(phone) and phone.kind.is_nucleus())
}

// The word from this phone on, with its pairs joined by the rules in README.md.
pub spec fn Pairs.joined(self, word: [Phone], at: Int) -> [Phone] {
  decreases word.size - at

  first = word.get(at) else return []
  if word.get(at + 1) is some(second)
      and @vowels.get((first.sound, second.sound)) is some((sound, kind))
      and not second.follows_break
      and second.stress == :unstressed
      and (if second.kind == :consonant {
        at + 2 == word.size or word[at + 2].kind == :consonant
      } else {
        first.stress is :primary | :secondary or word.count(phone => phone.kind != :consonant) == 2
      }) {
    return [Phone { ..first, sound, kind }] + @joined(word, at + 2)
  }

  [first] + @joined(word, at + 1)
}

// Each written sound is read once and in order, either as itself or as half of a listed pair.
pub spec fn Pairs.accounts_for(self, read: [Size], written: [Size]) -> Bool {
  last = read.last() else return written.size == 0
  before = read[..read.size - 1]
  end = written.size
  (end >= 1 and written[end - 1] == last and @accounts_for(before, written[..end - 1]))
    or (end >= 2
      and @vowels.get((written[end - 2], written[end - 1])) is some((sound, _))
      and sound == last
      and @accounts_for(before, written[..end - 2]))
}

pub spec fn Pairs.makes(self, sound: Size, kind: Kind) -> Bool {
  any pair: (Size, Size) { @vowels.get(pair) == (sound, kind) }
}

spec fn Pairs.makes_only_vowels(self) -> Bool {
  every _, vowel in @vowels { vowel.1 != :consonant }
}

// The breaks and stresses of a word, in order.
spec fn marks_of(word: [Phone]) -> [(Bool, Stress)] {
  word
    .map(phone => (phone.follows_break, phone.stress))
    .filter(mark => mark != (false, :unstressed))
}
