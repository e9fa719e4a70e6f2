// Finds the misleading sequences in a syllable's letters, a byte at a time.

part of misleading

// Stands for either edge of a syllable. A checked table has it in no spelling or sequence.
const edge = "-"

// A pattern is a sequence's letters with the edges that it's anchored to. The prefixes are those of
// every pattern, including the whole of it.
pub type Avoider { patterns: Map<List<u8>, Misleading>, prefixes: Set<List<u8>> }
  claim every pattern, _ in @patterns { pattern.size == 0 or @prefixes.has(pattern) }
  claim every prefix in @prefixes { prefix.size <= 1 or @prefixes.has(prefix[..prefix.size - 1]) }

pub fn Avoider.new(sequences: [Misleading]) -> Avoider {
  claim result.lists(sequences)

  var patterns = Map<List<u8>, Misleading>(), prefixes = Set<List<u8>>()
  for at, sequence in sequences {
    invariant every pattern, _ in patterns { pattern.size == 0 or prefixes.has(pattern) }
    invariant every prefix in prefixes {
      prefix.size <= 1 or prefixes.has(prefix[..prefix.size - 1])
    }

    invariant every done in sequences[..at] { patterns.has(pattern_of(done)) }

    pattern = sequence.pattern().into_bytes()
    for last in 0..pattern.size {
      invariant last == 0 or prefixes.has(pattern[..last])
      invariant every other, _ in patterns { other.size == 0 or prefixes.has(other) }
      invariant every prefix in prefixes {
        prefix.size <= 1 or prefixes.has(prefix[..prefix.size - 1])
      }

      prefixes.add(pattern[..last + 1])
    }

    patterns[pattern] = sequence
  }

  Avoider { patterns, prefixes }
}

fn Misleading.pattern(self) -> Text {
  claim result == pattern_of(self)

  match @anchor {
    :anywhere => @letters
    :start => "{edge}{@letters}"
    :end => "{@letters}{edge}"
    :whole => "{edge}{@letters}{edge}"
  }
}

// Returns each occurrence of a misleading sequence in a syllable.
pub fn Avoider.found_in(self, syllable: Str) -> List<Misleading> {
  claim result == @found(syllable)

  var tail = List<u8>()
  @advance(edit tail, "{edge}{syllable}{edge}")
}

// Moves a tail past some letters, and returns the sequences that end among them.
fn Avoider.advance(self, edit tail: List<u8>, letters: Str) -> List<Misleading> {
  proved require @is_tail(tail)
  claim tail == @tail_of(old tail + letters) and @is_tail(tail)
  claim result == @ending_among(old tail, letters)

  var found = List<Misleading>()
  for at, byte in letters.bytes {
    invariant tail == @tail_of(old tail + letters.bytes[..at])
    invariant found == @ending_among(old tail, letters.bytes[..at])

    spec read = old tail + letters.bytes[..at]
    proof tail_is_enough(self, read, [byte])
    proof tail_has_each_ending(self, read + [byte])
    tail.push(byte)
    while not tail.is_empty() and not @prefixes.has(tail) {
      invariant @tail_of(tail) == @tail_of(read + [byte])
      decreases tail.size

      _ = tail.remove(0)
    }

    for start in 0..tail.size {
      invariant found + @ending(tail[start..])
        == @ending_among(old tail, letters.bytes[..at]) + @ending(tail)

      if @patterns.get(tail[start..]) is some(sequence) { found.push(sequence) }
    }
  }

  found
}

// The avoider looks for these sequences, and no others.
pub spec fn Avoider.lists(self, sequences: [Misleading]) -> Bool {
  (every sequence in sequences { @patterns.has(pattern_of(sequence)) })
    and every pattern, sequence in @patterns {
      sequences.has(sequence) and pattern == pattern_of(sequence)
    }
}

spec fn pattern_of(sequence: Misleading) -> [u8] {
  (if sequence.anchor is :start | :whole { "-" } else { "" })
    + sequence.letters
    + (if sequence.anchor is :end | :whole { "-" } else { "" })
}

// Each occurrence of a listed sequence in a syllable.
pub spec fn Avoider.found(self, syllable: [u8]) -> [Misleading] {
  @ending_among([], "-" + syllable + "-")
}

// The occurrences that end in these letters, given what comes before them.
spec fn Avoider.ending_among(self, before: [u8], letters: [u8]) -> [Misleading] {
  if letters.size == 0 { return [] }
  @ending_among(before, letters[..letters.size - 1]) + @ending(before + letters)
}

// The sequences that a text ends with.
spec fn Avoider.ending(self, text: [u8]) -> [Misleading] {
  if text.size == 0 { return [] }
  if @patterns.get(text) is some(sequence) {
    [sequence] + @ending(text[1..])
  } else {
    @ending(text[1..])
  }
}

// The longest end of a text that is the start of a pattern.
spec fn Avoider.tail_of(self, text: [u8]) -> [u8] {
  claim @is_tail(result)

  if @is_tail(text) { text } else { @tail_of(text[1..]) }
}

spec fn Avoider.is_tail(self, text: [u8]) -> Bool { text.size == 0 or @prefixes.has(text) }
