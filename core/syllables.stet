// Divides a word into syllables. Each syllable begins with as many consonants as the rules allow.

import ./phones { Phone }

// What may come before the nucleus of a syllable in the middle of a word.
pub data Onsets { clusters: List<List<Size>> = [], coda_only: List<Size> = [] }

// A syllable is the phones start..end of its word.
pub data Span { start: Size, nucleus: Size, end: Size }

fn Onsets.allows(self, consonants: [Phone]) -> Bool {
  claim result == is_allowed(consonants, self)

  match consonants {
    [] => true
    [only] => not @coda_only.has(only.sound)
    else => @clusters.any(cluster => is_cluster(consonants, cluster))
  }
}

fn is_cluster(consonants: [Phone], cluster: [Size]) -> Bool {
  // Comparing sizes first keeps a long run of consonants from taking quadratic time.
  consonants.size == cluster.size and consonants.map(phone => phone.sound) == cluster
}

// A reader would make the vowel long if it ended its syllable, and say "HA-pee" as "hah-pee".
fn keeps_consonant(nucleus: Phone) -> Bool {
  nucleus.kind == :short_vowel and nucleus.stress != :unstressed
}

// Returns where the later syllable starts, given the positions of two neighboring nuclei.
fn boundary(word: [Phone], previous: Size, next: Size, onsets: Onsets) -> Size {
  require previous < next < word.size
  claim is_right_boundary(word, previous, result, next, onsets)

  var start = previous + 1
  if keeps_consonant(word[previous]) and start < next { start += 1 }
  if word[start..next + 1].find_last_where(phone => phone.follows_break) is some(offset) {
    start += offset
  }

  while start < next and not onsets.allows(word[start..next]) { start += 1 }

  start
}

// Returns a span for each nucleus. Consonants at either end of the word join the nearest one.
pub fn divide(word: [Phone], onsets: Onsets) -> List<Span> {
  require word.any(phone => phone.kind.is_nucleus())
  claim covers(result, word.size)
  claim every span in result { has_one_nucleus(word, span) }
  claim has_right_boundaries(word, result, onsets)

  var spans = List<Span>()
  for at, phone in word {
    invariant if spans.is_empty() {
      every i in 0..at { word[i].kind == :consonant }
    }

    invariant spans.is_empty() or covers(spans, word.size)
    invariant every i in 0..spans.size - 1 { has_one_nucleus(word, spans[i]) }
    invariant if spans.last() is some(last) { has_one_nucleus(word, Span { ..last, end: at }) }

    if not phone.kind.is_nucleus() { continue }

    var start: Size = 0
    if not spans.is_empty() {
      start = boundary(word, spans[spans.size - 1].nucleus, at, onsets)
      spans[spans.size - 1].end = start
    }

    spans.push(Span { start, nucleus: at, end: word.size })
  }

  spans
}

// The spans run from 0 to size, in order, with no gap and no overlap.
spec fn covers(spans: [Span], size: Int) -> Bool {
  spans.size > 0
    and spans[0].start == 0
    and spans[spans.size - 1].end == size
    and every i in 1..spans.size { spans[i - 1].end == spans[i].start }
}

pub spec fn has_one_nucleus(word: [Phone], span: Span) -> Bool {
  span.start <= span.nucleus < span.end <= word.size
    and every at in span.start..span.end { (word[at].kind != :consonant) == (at == span.nucleus) }
}

spec fn has_right_boundaries(word: [Phone], spans: [Span], onsets: Onsets) -> Bool {
  every i in 1..spans.size {
    is_right_boundary(word, spans[i - 1].nucleus, spans[i].start, spans[i].nucleus, onsets)
  }
}

// A stressed short vowel keeps a consonant if there is one, and the next syllable has an allowed
// onset. Any longer onset would take that consonant, cross a marked break or not be allowed.
pub spec fn is_right_boundary(
  word: [Phone],
  previous: Int,
  start: Int,
  next: Int,
  onsets: Onsets,
) -> Bool {
  if not 0 <= previous < start <= next < word.size { return false }

  vowel = word[previous]
  is_closed = vowel.kind == :short_vowel and vowel.stress != :unstressed and next > previous + 1
  earliest = if is_closed { previous + 2 } else { previous + 1 }
  start >= earliest
    and is_allowed(word[start..next], onsets)
    and every at in earliest..start {
      not is_allowed(word[at..next], onsets)
        or any mark in at + 1..next + 1 { word[mark].follows_break }
    }
    and every at in start + 1..next + 1 { not word[at].follows_break }
}

spec fn is_allowed(consonants: [Phone], onsets: Onsets) -> Bool {
  if consonants.size == 0 { return true }
  if consonants.size == 1 { return not onsets.coda_only.has(consonants[0].sound) }
  any cluster in onsets.clusters { consonants.map(phone => phone.sound) == cluster }
}
