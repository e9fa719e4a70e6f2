// Reads a consonant as syllabic where a dictionary leaves the mark off, as in /ˈteɪbl/.
//
// This works on symbols, before a word's marks are checked, or /ˈteɪ.bl/ would be refused first.

import ./symbols { Token, stands_for_nucleus }

// These all hold indexes of sounds. A form is the syllabic consonant that a plain one may be.
pub data Syllabics {
  forms: Map<Size, Size> = Map(),
  never_before: List<Size> = [],
  never_after: List<Size> = [],
}

// Returns the tokens as they would be if each syllabic consonant had been marked.
pub fn Syllabics.mark(self, tokens: [Token]) -> List<Token> {
  claim never panics
  claim result.size == tokens.size
  claim every at, token in tokens {
    @is_read_as(result[at], tokens[..at], token, result[at + 1..])
  }

  // Whatever the rule, no sound is lost or moved, and no vowel loses the consonant right after it.
  claim every at, token in tokens {
    result[at] == token
      or (@is_form_of(result[at], token) and at > 0 and not stands_for_nucleus(tokens[at - 1]))
  }

  follows_nucleus = after_nuclei(tokens)
  var marked = copy tokens

  // Going backward keeps the n of /ˈhɪmnl/ plain, since by then the l is syllabic.
  for at in reverse 0..tokens.size {
    invariant marked.size == tokens.size and every i in 0..at { marked[i] == tokens[i] }

    // Each token that's done follows the rule, given how the later ones were read.
    invariant every i in at..tokens.size {
      @is_read_as(marked[i], tokens[..i], tokens[i], marked[i + 1..])
    }

    if follows_nucleus[at]
        and @form_of(tokens[at]) is some(form)
        and @is_loose(tokens[at], marked[at + 1..])
        and @allows_syllabic_after(tokens[..at]) {
      marked[at].meaning = :sound(form, :syllabic_consonant)
    }
  }

  marked
}

// Whether this is a consonant with a syllabic form, and nothing after it holds it in a syllable.
// What comes after it has to be marked already.
pub fn Syllabics.is_loose(self, token: Token, after: [Token]) -> Bool {
  claim result == (@has_form(token) and not @is_held_by(after))

  if @form_of(token) is none { return false }

  stresses = after.find_where(later => later.meaning is not some(:stress(_))) else return true
  some(:sound(next, kind)) = after[stresses].meaning else return true
  kind == :consonant and (stresses > 0 or not @never_before.has(next))
}

fn Syllabics.form_of(self, token: Token) -> Size? {
  some(:sound(sound, :consonant)) = token.meaning else return none
  @forms.get(sound)
}

// Whether these end in a consonant that an unmarked syllabic one may follow, across any dot.
fn Syllabics.allows_syllabic_after(self, before: [Token]) -> Bool {
  claim result == @ends_in_consonant(before)

  previous = before.find_last_where(token => token.meaning != :syllable_break) else return false
  before[previous].meaning is some(:sound(sound, :consonant)) and not @never_after.has(sound)
}

// For each token, whether its word has an earlier nucleus with no stress mark since. Looking back
// from each consonant would take quadratic time on a long run of them.
fn after_nuclei(tokens: [Token]) -> List<Bool> {
  claim result.size == tokens.size
  claim every at in 0..tokens.size { result[at] == has_earlier_nucleus(tokens[..at]) }

  var found = List<Bool>(), has_nucleus = false
  for token in tokens {
    found.push(has_nucleus)
    match token.meaning {
      some(:sound(_, kind)) => has_nucleus = has_nucleus or kind.is_nucleus()
      some(:stress(_) | :word_break) => has_nucleus = false
      some(:syllable_break) | none => {}
    }
  }

  found
}

// The rule in README.md, for a token with these written before it and these read after it.
spec fn Syllabics.is_read_as(
  self,
  read: Token,
  before: [Token],
  token: Token,
  after: [Token],
) -> Bool {
  is_syllabic = @has_form(token)
    and not @is_held_by(after)
    and @ends_in_consonant(before)
    and has_earlier_nucleus(before)
  if is_syllabic { @is_form_of(read, token) } else { read == token }
}

spec fn Syllabics.has_form(self, token: Token) -> Bool {
  token.meaning is some(:sound(sound, :consonant)) and @forms.has(sound)
}

spec fn Syllabics.is_form_of(self, read: Token, token: Token) -> Bool {
  (read.start, read.end) == (token.start, token.end)
    and token.meaning is some(:sound(plain, :consonant))
    and read.meaning is some(:sound(form, :syllabic_consonant))
    and @forms.get(plain) == form
}

// A nucleus or a listed consonant comes next, with no break between.
spec fn Syllabics.is_held_by(self, after: [Token]) -> Bool {
  (after.first() is some(next)
      and next.meaning is some(:sound(sound, :consonant))
      and @never_before.has(sound))
    or any at in 0..after.size {
      stands_for_nucleus(after[at]) and every i in 0..at { after[i].meaning is some(:stress(_)) }
    }
}

// A plain consonant that isn't an exception is last, apart from any dots.
spec fn Syllabics.ends_in_consonant(self, before: [Token]) -> Bool {
  any at in 0..before.size {
    before[at].meaning is some(:sound(sound, :consonant))
      and not @never_after.has(sound)
      and every i in at + 1..before.size { before[i].meaning == :syllable_break }
  }
}

// There's a nucleus since the last stress mark or space.
spec fn has_earlier_nucleus(before: [Token]) -> Bool {
  last = before.last() else return false
  stands_for_nucleus(last)
    or (last.meaning is not some(:stress(_) | :word_break)
      and has_earlier_nucleus(before[..before.size - 1]))
}
