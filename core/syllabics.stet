// Reads a consonant as syllabic where a dictionary leaves the mark off, as in /ˈteɪbl/.
//
// This works on symbols, before a word's marks are checked, or /ˈteɪ.bl/ would be refused first.

import ./symbols { Token }

// These all hold indexes of sounds. A form is the syllabic consonant that a plain one may be.
pub data Syllabics {
  forms: Map<Size, Size> = Map(),
  never_before: List<Size> = [],
  never_after: List<Size> = [],
}

// Returns the tokens as they would be if each syllabic consonant had been marked.
pub fn Syllabics.mark(self, tokens: [Token]) -> List<Token> {
  follows_nucleus = after_nuclei(tokens)
  var marked = copy tokens

  // Going backward keeps the n of /ˈhɪmnl/ plain, since by then the l is syllabic.
  for at in reverse 0..tokens.size {
    if follows_nucleus[at]
        and @form_of(tokens[at]) is some(form)
        and @is_loose(tokens[at], marked[at + 1..])
        and @may_follow(tokens[..at]) {
      marked[at].meaning = :sound(form, :syllabic_consonant)
    }
  }

  marked
}

// Whether this is a consonant with a syllabic form, and nothing after it holds it in a syllable.
// What comes after it has to be marked already.
pub fn Syllabics.is_loose(self, token: Token, after: [Token]) -> Bool {
  if @form_of(token) is none { return false }

  stresses = after.find_where(later => later.meaning is not some(:stress(_))) else return true
  some(:sound(next, kind)) = after[stresses].meaning else return true
  kind == :consonant and (stresses > 0 or not @never_before.has(next))
}

fn Syllabics.form_of(self, token: Token) -> Size? {
  some(:sound(sound, :consonant)) = token.meaning else return none
  @forms.get(sound)
}

// Whether these end in a consonant that an unmarked syllabic one may follow, across any dot.
fn Syllabics.may_follow(self, before: [Token]) -> Bool {
  previous = before.find_last_where(token => token.meaning != :syllable_break) else return false
  before[previous].meaning is some(:sound(sound, :consonant)) and not @never_after.has(sound)
}

// For each token, whether its word has an earlier nucleus with no stress mark since. Looking back
// from each consonant would take quadratic time on a long run of them.
fn after_nuclei(tokens: [Token]) -> List<Bool> {
  var found = List<Bool>(), has_nucleus = false
  for token in tokens {
    found.push(has_nucleus)
    match token.meaning {
      some(:sound(_, kind)) => has_nucleus = has_nucleus or kind.is_nucleus()
      some(:stress(_) | :word_break) => has_nucleus = false
      some(:syllable_break) | none => {}
    }
  }

  found
}
