// Chooses the spellings of a syllable so as to avoid misleading letter sequences.
//
// A sequence may span several sounds, so the choices can't be made one at a time, and there are too
// many combinations to try them all. But two drafts that have the same unfinished sequence at their
// ends fare alike from there on, so only the better one has to be kept.

// Where in a syllable a sequence misleads.
pub type Anchor = anywhere | start | end | whole

pub data Misleading { letters: Text, anchor: Anchor = :anywhere }

// Stands for either edge of a syllable. A checked table has it in no spelling or sequence.
const edge = "-"

// A pattern is a sequence's letters with the edges that it's anchored to. The prefixes are those of
// every pattern, including the whole of it.
pub type Avoider { patterns: Map<List<u8>, Misleading>, prefixes: Set<List<u8>> }

// A way to spell a syllable's first few sounds.
type Draft {
  tail: List<u8>,  // The longest end of its letters that is the start of a pattern.
  faults: Size,
  choice: Size = 0,    // Which spelling its last sound has.
  previous: Size = 0,  // Which draft for one sound fewer it continues.
}

fn Misleading.pattern(self) -> Text {
  match @anchor {
    :anywhere => @letters
    :start => "{edge}{@letters}"
    :end => "{@letters}{edge}"
    :whole => "{edge}{@letters}{edge}"
  }
}

pub fn Avoider.new(sequences: [Misleading]) -> Avoider {
  var avoider = Avoider { patterns: Map(), prefixes: Set() }
  for sequence in sequences {
    pattern = sequence.pattern().into_bytes()
    for end in 1..=pattern.size { avoider.prefixes.add(pattern[..end]) }
    avoider.patterns[pattern] = sequence
  }

  avoider
}

// Picks one of the spellings on offer for each sound of a syllable, so that it holds the fewest
// misleading sequences. In a tie, an earlier sound gets its earlier spelling.
pub fn Avoider.choose(self, offers: [List<Text>]) -> List<Text> {
  require offers.all(offer => not offer.is_empty())
  claim result.size == offers.size and every at, letters in result { offers[at].has(letters) }

  var drafts: List<List<Draft>> = [[@extended(Draft { tail: [], faults: 0 }, edge)]]
  for at, offer in offers { drafts.push(@next_drafts(drafts[at], offer)) }

  var best = drafts[offers.size].find_min_by(draft => @extended(draft, edge).faults)
    else panic("each sound has a spelling, so a draft is left")
  var chosen: List<Text> = List.filled(offers.size, "")
  for at in reverse 0..offers.size {
    invariant every done in at..offers.size { offers[done].has(chosen[done]) }

    draft = drafts[at + 1][best]
    chosen[at] = offers[at][draft.choice]
    best = draft.previous
  }

  chosen
}

// Spells one more sound, and keeps the best draft for each tail, in order of preference.
fn Avoider.next_drafts(self, drafts: [Draft], offer: [Text]) -> List<Draft> {
  var best = Map<List<u8>, Draft>()
  for previous, draft in drafts {
    for choice, letters in offer {
      next = Draft { ..@extended(copy draft, letters), choice, previous }
      if best.get(next.tail) is some(rival) and rival.faults <= next.faults { continue }
      best[next.tail] = next
    }
  }

  best.values().sorted_by(draft => (draft.previous, draft.choice))
}

fn Avoider.extended(self, take draft: Draft, letters: Str) -> Draft {
  draft.faults += @advance(edit draft.tail, letters).size
  draft
}

// Returns each occurrence of a misleading sequence in a syllable.
pub fn Avoider.found_in(self, syllable: Str) -> List<Misleading> {
  var tail = List<u8>()
  @advance(edit tail, "{edge}{syllable}{edge}")
}

// Moves a tail past some letters, and returns the sequences that end among them.
fn Avoider.advance(self, edit tail: List<u8>, letters: Str) -> List<Misleading> {
  var found = List<Misleading>()
  for byte in letters.bytes {
    tail.push(byte)
    while not tail.is_empty() and not @prefixes.has(tail) {
      decreases tail.size

      _ = tail.remove(0)
    }

    for start in 0..tail.size {
      if @patterns.get(tail[start..]) is some(sequence) { found.push(sequence) }
    }
  }

  found
}
