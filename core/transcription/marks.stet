// Checks that each syllable and stress that's marked in a word has a nucleus.

part of transcription

// The word is the phones of these tokens. A word with several faults is refused for the first here.
fn check_marks(tokens: [Token], word: [Phone], written: [Text]) {
  proved require tokens.size > 0 and are_in_order(tokens, written.size)
  proved require word == phones_in(tokens)
  claim succeeds == is_valid_word(tokens)

  if lacks_nucleus(tokens) { fail TranscriptionError.no_vowel(excerpt(tokens, written)) }
  if has_stray_stress(tokens) {
    fail TranscriptionError.stray_stress(excerpt(tokens, written))
  }

  if lacks_nucleus_between_breaks(word) {
    fail TranscriptionError.no_vowel(excerpt(tokens, written))
  }
}

// Whether the word has no nucleus, or has a part between dots that is only consonants.
// Joining those to a neighbor would lose a syllable that the writer meant.
fn lacks_nucleus(tokens: [Token]) -> Bool {
  claim result == not has_nuclei(tokens)

  parts = tokens.split_where(token => token.meaning == :syllable_break)
  not tokens.any(is_nucleus) or parts.any(part => part.any(is_sound) and not part.any(is_nucleus))
}

fn has_stray_stress(tokens: [Token]) -> Bool {
  claim result == not has_nucleus_for_each_stress(tokens)

  parts = tokens.split_where(token => token.meaning is some(:stress(_)))
  proof parts_between_stresses(tokens)
  parts[1..].any(part => not part.any(is_nucleus))
}

// A stress mark before a consonant is a break too, so "ˈbʌt.nˌhoʊl" would lose a syllable as well.
fn lacks_nucleus_between_breaks(word: [Phone]) -> Bool {
  claim result == not has_nucleus_between_breaks(word)

  var is_waiting = false  // There has been a break since the last nucleus.
  for at, phone in word {
    invariant is_waiting == any first in 0..at {
      word[first].follows_break and every i in first..at { word[i].kind == :consonant }
    }

    if phone.follows_break and is_waiting { return true }
    is_waiting = (is_waiting or phone.follows_break) and not phone.kind.is_nucleus()
  }

  false
}

fn is_sound(token: Token) -> Bool { token.meaning is some(:sound(_, _)) }

fn is_nucleus(token: Token) -> Bool { token.meaning is some(:sound(_, kind)) and kind.is_nucleus() }

spec fn is_valid_word(tokens: [Token]) -> Bool {
  has_nuclei(tokens)
    and has_nucleus_for_each_stress(tokens)
    and has_nucleus_between_breaks(phones_in(tokens))
}

// The word has a nucleus, and so has each part between dots that has any sound.
spec fn has_nuclei(tokens: [Token]) -> Bool {
  tokens.any(stands_for_nucleus)
    and every part in tokens.split_where(token => token.meaning == :syllable_break) {
      part.any(stands_for_nucleus) or not part.any(token => token.meaning is some(:sound(_, _)))
    }
}

spec fn has_nucleus_for_each_stress(tokens: [Token]) -> Bool {
  every at, token in tokens {
    if token.meaning is some(:stress(_)) { awaits_nucleus(tokens[at + 1..]) }
  }
}

// A nucleus comes before any stress mark does.
spec fn awaits_nucleus(tokens: [Token]) -> Bool {
  first = tokens.first() else return false
  stands_for_nucleus(first)
    or (first.meaning is not some(:stress(_)) and awaits_nucleus(tokens[1..]))
}

// Between any two places where the writer began a syllable, there's a nucleus.
spec fn has_nucleus_between_breaks(word: [Phone]) -> Bool {
  every later in 0..word.size {
    every first in 0..later {
      if word[first].follows_break and word[later].follows_break {
        any at in first..later { word[at].kind != :consonant }
      }
    }
  }
}
