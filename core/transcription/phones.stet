// Turns the tokens of a word into phones, which carry what its marks say.

part of transcription

fn phones_of(tokens: [Token]) -> List<Phone> {
  proved require is_one_word(tokens)
  claim result == phones_in(tokens)
  claim indexes_of(result) == indexes_in(tokens)
  claim if tokens.any(stands_for_nucleus) { is_made_of(result, tokens) }
  claim if has_nucleus_for_each_stress(tokens) { primaries_of(result) == primaries_in(tokens) }

  var word = List<Phone>(), stress: Stress = :unstressed
  var follows_dot = false, follows_stress = false
  for at, token in tokens {
    // The word has the phones so far, and the other variables hold the marks that are waiting.
    invariant word == phones_in(tokens[..at])
    invariant stress == stress_after(tokens[..at])
    invariant follows_dot == marks_after(tokens[..at]).any(mark => mark is :syllable_break)
    invariant follows_stress == marks_after(tokens[..at]).any(mark => mark is :stress(_))
    invariant if has_nucleus_for_each_stress(tokens) {
      primaries_of(word) + (if stress == :primary { 1 } else { 0 }) == primaries_in(tokens[..at])
        and (stress == :unstressed or awaits_nucleus(tokens[at..]))
    }

    match token.meaning else panic("unknown symbols were refused before this") {
      :word_break => panic("words were split at spaces before this")
      :syllable_break => follows_dot = true
      :stress(level) => {
        stress = level
        follows_stress = true
      }
      :sound(sound, kind) => {
        // Some sources put the stress mark on the vowel, as in "fənˈɛtɪk", so a mark there doesn't
        // show where the syllable begins.
        follows_break = follows_dot or (follows_stress and not kind.is_nucleus())
        own_stress = if kind.is_nucleus() { replace(edit stress, :unstressed) } else { :unstressed }
        word.push(Phone { sound, kind, stress: own_stress, follows_break })
        follows_dot = false
        follows_stress = false
      }
    }
  }

  word
}

// Each token is a known symbol, and none is a space.
spec fn is_one_word(tokens: [Token]) -> Bool {
  every token in tokens { token.meaning is some(meaning) and meaning != :word_break }
}

// A phone for each sound of a word, with what the marks before it say.
pub spec fn phones_in(tokens: [Token]) -> [Phone] {
  last = tokens.last() else return []
  before = tokens[..tokens.size - 1]
  some(:sound(sound, kind)) = last.meaning else return phones_in(before)

  stress = if kind == :consonant { Stress.unstressed } else { stress_after(before) }
  follows_break = marks_after(before).any(mark => mark is :syllable_break)
    or (kind == :consonant and marks_after(before).any(mark => mark is :stress(_)))
  phones_in(before) + [Phone { sound, kind, stress, follows_break }]
}

// The last stress mark since the last nucleus.
spec fn stress_after(tokens: [Token]) -> Stress {
  last = tokens.last() else return :unstressed
  if last.meaning is some(:stress(level)) { return level }
  if stands_for_nucleus(last) { :unstressed } else { stress_after(tokens[..tokens.size - 1]) }
}

// The marks since the last sound.
spec fn marks_after(tokens: [Token]) -> [Meaning] {
  last = tokens.last() else return []
  meaning = last.meaning else return []
  if meaning is :sound(_, _) { [] } else { marks_after(tokens[..tokens.size - 1]) + [meaning] }
}

// The word has a nucleus, and only sounds that the tokens have.
spec fn is_made_of(word: [Phone], tokens: [Token]) -> Bool {
  word.any(phone => phone.kind != :consonant) and every phone in word {
    tokens.any(token => token.meaning == :sound(phone.sound, phone.kind))
  }
}

// These two give each sound's index in the table, in order.
pub spec fn indexes_of(word: [Phone]) -> [Size] { word.map(phone => phone.sound) }

pub spec fn indexes_in(tokens: [Token]) -> [Size] {
  tokens.flat_map(token => if token.meaning is some(:sound(sound, _)) { [sound] } else { [] })
}

spec fn primaries_of(word: [Phone]) -> Int { word.count(phone => phone.stress == :primary) }

spec fn primaries_in(tokens: [Token]) -> Int {
  tokens.count(token => token.meaning == :stress(:primary))
}
