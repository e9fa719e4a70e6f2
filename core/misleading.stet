// Chooses the spellings of a syllable so as to avoid misleading letter sequences.
//
// A sequence may span several sounds, so the choices can't be made one at a time, and there are too
// many combinations to try them all. But two drafts that have the same unfinished sequence at their
// ends fare alike from there on, so only the better one has to be kept.

part proofs/misleading

// Where in a syllable a sequence misleads.
pub type Anchor = anywhere | start | end | whole

pub data Misleading { letters: Text, anchor: Anchor = :anywhere }

// Stands for either edge of a syllable. A checked table has it in no spelling or sequence.
const edge = "-"

// A pattern is a sequence's letters with the edges that it's anchored to. The prefixes are those of
// every pattern, including the whole of it.
pub type Avoider { patterns: Map<List<u8>, Misleading>, prefixes: Set<List<u8>> }
  claim every pattern, _ in @patterns { pattern.size == 0 or @prefixes.has(pattern) }
  claim every prefix in @prefixes { prefix.size <= 1 or @prefixes.has(prefix[..prefix.size - 1]) }

// The spellings that a sound may have in its place, in order of preference. Any house spelling is
// one of them, and choosing another is a departure from it.
pub data Offer { spellings: List<Text>, house: Text? = none }

// A way to spell a syllable's first few sounds.
type Draft {
  tail: List<u8>,  // The longest end of its letters that is the start of a pattern.
  faults: Size,
  departures: Size = 0,
  choice: Size = 0,    // Which spelling its last sound has.
  previous: Size = 0,  // Which draft for one sound fewer it continues.
}

fn Misleading.pattern(self) -> Text {
  claim result == pattern_of(self)

  match @anchor {
    :anywhere => @letters
    :start => "{edge}{@letters}"
    :end => "{@letters}{edge}"
    :whole => "{edge}{@letters}{edge}"
  }
}

pub fn Avoider.new(sequences: [Misleading]) -> Avoider {
  claim result.lists(sequences)

  var patterns = Map<List<u8>, Misleading>(), prefixes = Set<List<u8>>()
  for at, sequence in sequences {
    invariant every pattern, _ in patterns { pattern.size == 0 or prefixes.has(pattern) }
    invariant every prefix in prefixes {
      prefix.size <= 1 or prefixes.has(prefix[..prefix.size - 1])
    }

    invariant every done in sequences[..at] { patterns.has(pattern_of(done)) }

    pattern = sequence.pattern().into_bytes()
    for last in 0..pattern.size {
      invariant last == 0 or prefixes.has(pattern[..last])
      invariant every other, _ in patterns { other.size == 0 or prefixes.has(other) }
      invariant every prefix in prefixes {
        prefix.size <= 1 or prefixes.has(prefix[..prefix.size - 1])
      }

      prefixes.add(pattern[..last + 1])
    }

    patterns[pattern] = sequence
  }

  Avoider { patterns, prefixes }
}

// Picks one of the spellings on offer for each sound of a syllable, so that it holds the fewest
// misleading sequences, and then the fewest departures. In a tie, an earlier sound gets its earlier
// spelling.
pub fn Avoider.choose(self, offers: [Offer]) -> List<Text> {
  require offers.all(offer => not offer.spellings.is_empty())
  claim never panics except [Avoider.extended]
  claim is_choice(result, offers)
  claim every other: List<Text> {
    if is_choice(other, offers) { @found(joined(result)).size <= @found(joined(other)).size }
  }

  claim every other: List<Text> {
    if is_choice(other, offers) and @found(joined(result)).size == @found(joined(other)).size {
      departures(result, house_of(offers)) <= departures(other, house_of(offers))
    }
  }

  claim if have_house_spellings(offers) { @departs_only_to_avoid(result, house_of(offers)) }

  var drafts: List<List<Draft>> = [[@extended(Draft { tail: [], faults: 0 }, edge)]]
  spec first = drafts[0][0]
  for at, offer in offers {
    invariant drafts[at].size > 0
    invariant every i in 0..at { @is_next_step(drafts[i + 1], drafts[i], offers[i]) }
    invariant every i in 0..at + 1 {
      every draft in drafts[i] { @is_tail(draft.tail) }
    }

    invariant every draft in drafts[at] { draft.departures <= at }

    drafts.push(@next_drafts(drafts[at], offer))
  }

  var best = drafts[offers.size].find_min_by(draft => @extended(draft, edge).cost())
    else panic("each sound has a spelling, so a draft is left")
  spec house = house_of(offers)
  spec fewest = @total(drafts[offers.size][best], [])
  spec departed = drafts[offers.size][best].departures
  prove every draft in drafts[offers.size] {
    is_no_worse(fewest, departed, @total(draft, []), draft.departures)
  }

  var chosen: List<Text> = List.filled(offers.size, "")
  for at in reverse 0..offers.size {
    invariant @total(drafts[at][best], chosen[at..]) == fewest
    invariant drafts[at][best].departures + departures(chosen[at..], house[at..]) == departed

    draft = drafts[at + 1][best]
    prove @comes_from(draft, drafts[at], offers[at])
    chosen[at] = offers[at].spellings[draft.choice]
    best = draft.previous
    proof step_keeps_total(self, drafts[at][best], draft, chosen[at..])
  }

  proof first_draft_counts_all(self, first, chosen)
  prove every other: List<Text> {
    if is_choice(other, offers) {
      is_no_worse(fewest, departed, @found(joined(other)).size, departures(other, house))
    }
  } by {
    no_choice_is_better(self, drafts, offers, other, 0, 0, fewest, departed)
    first_draft_counts_all(self, first, other)
  }

  // This cites the lemmas again. Using the step above takes a search that fails in an importer.
  prove every at, letters in chosen {
    if have_house_spellings(offers) and house[at] is some(own) and letters != own {
      fewest < @found(joined(chosen[..at] + [own] + chosen[at + 1..])).size
    }
  } by {
    if have_house_spellings(offers) and house[at] is some(own) {
      restored = chosen[..at] + [own] + chosen[at + 1..]
      putting_back_is_a_choice(chosen, offers, at, own)
      no_choice_is_better(self, drafts, offers, restored, 0, 0, fewest, departed)
      first_draft_counts_all(self, first, restored)
      putting_back_departs_less(chosen, house, at, own)
    }
  }

  chosen
}

// Spells one more sound, and keeps the best draft for each tail, in order of preference.
fn Avoider.next_drafts(self, drafts: [Draft], offer: Offer) -> List<Draft> {
  proved require every draft in drafts { @is_tail(draft.tail) and draft.departures < 1 << 56 }
  claim @is_next_step(result, drafts, offer)
  claim every draft in result { @is_tail(draft.tail) }

  var best = Map<List<u8>, Draft>()
  for previous, draft in drafts {
    invariant every tail, kept in best {
      tail == kept.tail and @is_tail(tail) and @comes_from(kept, drafts, offer)
    }

    invariant every i in 0..previous {
      every j in 0..offer.spellings.size {
        @is_matched(best, drafts[i], offer.spellings[j], offer.house)
      }
    }

    for choice, letters in offer.spellings {
      invariant every tail, kept in best {
        tail == kept.tail and @is_tail(tail) and @comes_from(kept, drafts, offer)
      }

      invariant every i in 0..previous {
        every j in 0..offer.spellings.size {
          @is_matched(best, drafts[i], offer.spellings[j], offer.house)
        }
      }

      invariant every j in 0..choice { @is_matched(best, draft, offer.spellings[j], offer.house) }

      var next = Draft { ..@extended(copy draft, letters), choice, previous }
      if offer.house is some(house) and letters != house { next.departures += 1 }
      if best.get(next.tail) is some(rival) and rival.cost() <= next.cost() { continue }
      best[next.tail] = next
    }
  }

  best.values().sorted_by(draft => (draft.previous, draft.choice))
}

// Faults come first, so a house spelling gives way to avoid a sequence, and for nothing else.
fn Draft.cost(self) -> (Size, Size) { (@faults, @departures) }

fn Avoider.extended(self, take draft: Draft, letters: Str) -> Draft {
  proved require @is_tail(draft.tail)
  claim @continues(result, old draft, letters) and @is_tail(result.tail)
  claim result.departures == old draft.departures

  draft.faults += @advance(edit draft.tail, letters).size
  draft
}

// Returns each occurrence of a misleading sequence in a syllable.
pub fn Avoider.found_in(self, syllable: Str) -> List<Misleading> {
  claim result == @found(syllable)

  var tail = List<u8>()
  @advance(edit tail, "{edge}{syllable}{edge}")
}

// Moves a tail past some letters, and returns the sequences that end among them.
fn Avoider.advance(self, edit tail: List<u8>, letters: Str) -> List<Misleading> {
  proved require @is_tail(tail)
  claim tail == @tail_of(old tail + letters) and @is_tail(tail)
  claim result == @ending_among(old tail, letters)

  var found = List<Misleading>()
  for at, byte in letters.bytes {
    invariant tail == @tail_of(old tail + letters.bytes[..at])
    invariant found == @ending_among(old tail, letters.bytes[..at])

    spec read = old tail + letters.bytes[..at]
    proof tail_is_enough(self, read, [byte])
    proof tail_has_each_ending(self, read + [byte])
    tail.push(byte)
    while not tail.is_empty() and not @prefixes.has(tail) {
      invariant @tail_of(tail) == @tail_of(read + [byte])
      decreases tail.size

      _ = tail.remove(0)
    }

    for start in 0..tail.size {
      invariant found + @ending(tail[start..])
        == @ending_among(old tail, letters.bytes[..at]) + @ending(tail)

      if @patterns.get(tail[start..]) is some(sequence) { found.push(sequence) }
    }
  }

  found
}

// The avoider looks for these sequences, and no others.
pub spec fn Avoider.lists(self, sequences: [Misleading]) -> Bool {
  (every sequence in sequences { @patterns.has(pattern_of(sequence)) })
    and every pattern, sequence in @patterns {
      sequences.has(sequence) and pattern == pattern_of(sequence)
    }
}

spec fn pattern_of(sequence: Misleading) -> [u8] {
  (if sequence.anchor is :start | :whole { "-" } else { "" })
    + sequence.letters
    + (if sequence.anchor is :end | :whole { "-" } else { "" })
}

// Each occurrence of a listed sequence in a syllable.
pub spec fn Avoider.found(self, syllable: [u8]) -> [Misleading] {
  @ending_among([], "-" + syllable + "-")
}

// The occurrences that end in these letters, given what comes before them.
spec fn Avoider.ending_among(self, before: [u8], letters: [u8]) -> [Misleading] {
  if letters.size == 0 { return [] }
  @ending_among(before, letters[..letters.size - 1]) + @ending(before + letters)
}

// The sequences that a text ends with.
spec fn Avoider.ending(self, text: [u8]) -> [Misleading] {
  if text.size == 0 { return [] }
  if @patterns.get(text) is some(sequence) {
    [sequence] + @ending(text[1..])
  } else {
    @ending(text[1..])
  }
}

pub spec fn is_choice(chosen: [Text], offers: [Offer]) -> Bool {
  chosen.size == offers.size and every at, letters in chosen { offers[at].spellings.has(letters) }
}

// Each house spelling is among those on offer.
spec fn have_house_spellings(offers: [Offer]) -> Bool {
  every offer in offers {
    if offer.house is some(letters) { offer.spellings.has(letters) }
  }
}

// Putting back any one house spelling would make the syllable mislead more.
pub spec fn Avoider.departs_only_to_avoid(self, chosen: [Text], house: [Text?]) -> Bool {
  every at, letters in chosen {
    if house.get(at) is some(some(own)) and letters != own {
      @found(joined(chosen)).size < @found(joined(chosen[..at] + [own] + chosen[at + 1..])).size
    }
  }
}

pub spec fn house_of(offers: [Offer]) -> [Text?] { offers.map(offer => offer.house) }

// How many of these sounds have a house spelling, and are spelled another way.
pub spec fn departures(chosen: [Text], house: [Text?]) -> Int {
  if chosen.size == 0 or house.size == 0 { return 0 }
  departure(chosen[0], house[0]) + departures(chosen[1..], house[1..])
}

spec fn departure(letters: Text, house: Text?) -> Int {
  if house is none or house == letters { 0 } else { 1 }
}

pub spec fn joined(spellings: [Text]) -> [u8] { spellings.flat_map(letters => letters.bytes) }
