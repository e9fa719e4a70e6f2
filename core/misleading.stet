// Chooses the spellings of a syllable so as to avoid misleading letter sequences.
//
// A sequence may span several sounds, so the choices can't be made one at a time, and there are too
// many combinations to try them all. But two drafts that have the same unfinished sequence at their
// ends fare alike from there on, so only the better one has to be kept.

part misleading/patterns, proofs/misleading

// Where in a syllable a sequence misleads.
pub type Anchor = anywhere | start | end | whole

pub data Misleading { letters: Text, anchor: Anchor = :anywhere }

// The spellings that a sound may have in its place, in order of preference. Any house spelling is
// one of them, and choosing another is a departure from it.
pub data Offer { spellings: List<Text>, house: Text? = none }

// A way to spell a syllable's first few sounds.
type Draft {
  tail: List<u8>,  // The longest end of its letters that is the start of a pattern.
  faults: Size,
  departures: Size = 0,
  choice: Size = 0,    // Which spelling its last sound has.
  previous: Size = 0,  // Which draft for one sound fewer it continues.
}

// Picks one of the spellings on offer for each sound of a syllable, so that it holds the fewest
// misleading sequences, and then the fewest departures. In a tie, an earlier sound gets its earlier
// spelling.
pub fn Avoider.choose(self, offers: [Offer]) -> List<Text> {
  require offers.all(offer => not offer.spellings.is_empty())
  claim never panics except [faults_after]
  claim is_choice(result, offers)
  claim every other: List<Text> {
    if is_choice(other, offers) {
      @found(letters_of(result)).size <= @found(letters_of(other)).size
    }
  }

  claim every other: List<Text> {
    if is_choice(other, offers)
        and @found(letters_of(result)).size == @found(letters_of(other)).size {
      departures(result, house_of(offers)) <= departures(other, house_of(offers))
    }
  }

  claim if have_house_spellings(offers) { @departs_only_to_avoid(result, house_of(offers)) }

  drafts = @drafts_for(offers)
  best = @cheapest(drafts[offers.size])
  chosen = @traced_back(drafts, best, offers)
  proof cheapest_draft_is_best_choice(self, drafts, offers, best, chosen)
  chosen
}

// Spells one sound at a time. Item n of the result has the drafts that are kept for n sounds.
fn Avoider.drafts_for(self, offers: [Offer]) -> List<List<Draft>> {
  proved require every offer in offers { offer.spellings.size > 0 }
  claim @are_drafts_for(result, offers)

  var drafts: List<List<Draft>> = [[@extended(Draft { tail: [], faults: 0 }, edge)]]
  for at, offer in offers {
    invariant @are_drafts_for(drafts, offers[..at])

    drafts.push(@next_drafts(drafts[at], offer))
  }

  drafts
}

// Spells one more sound, and keeps the best draft for each tail, in order of preference.
fn Avoider.next_drafts(self, drafts: [Draft], offer: Offer) -> List<Draft> {
  proved require every draft in drafts { @can_extend(draft) }
  claim @is_next_step(result, drafts, offer)
  claim every draft in result { @is_tail(draft.tail) }

  var best = Map<List<u8>, Draft>()
  for previous, draft in drafts {
    invariant @is_best_so_far(best, drafts, offer, previous, 0)

    for choice, letters in offer.spellings {
      invariant @is_best_so_far(best, drafts, offer, previous, choice)

      next = Draft { ..@extended(copy draft, letters, offer.house), choice, previous }
      if best.get(next.tail) is some(rival) and rival.cost() <= next.cost() { continue }
      best[next.tail] = next
    }
  }

  best.values().sorted_by(draft => (draft.previous, draft.choice))
}

// Returns which of these drafts costs least once its syllable has ended.
fn Avoider.cheapest(self, drafts: [Draft]) -> Size {
  proved require drafts.size > 0 and every draft in drafts { @can_extend(draft) }
  claim @is_cheapest(result, drafts)

  drafts.find_min_by(draft => @extended(draft, edge).cost()) else panic("there is a draft")
}

// Returns the spellings of one of the last drafts, by following it back to the first.
fn Avoider.traced_back(self, drafts: [List<Draft>], last: Size, offers: [Offer]) -> List<Text> {
  proved require @are_drafts_for(drafts, offers) and last < drafts[offers.size].size
  claim is_choice(result, offers)
  claim @costs_the_same(drafts[0][0], result, house_of(offers), drafts[offers.size][last])

  var chosen: List<Text> = List.filled(offers.size, ""), index = last
  for at in reverse 0..offers.size {
    invariant @costs_the_same(
      drafts[at][index],
      chosen[at..],
      house_of(offers)[at..],
      drafts[offers.size][last],
    )

    draft = drafts[at + 1][index]
    prove @comes_from(draft, drafts[at], offers[at])
    chosen[at] = offers[at].spellings[draft.choice]
    index = draft.previous
    proof step_keeps_total(self, drafts[at][index], draft, chosen[at..])
  }

  chosen
}

// Adds an edge, or the letters of a sound with this house spelling, and counts what they cost.
fn Avoider.extended(self, take draft: Draft, letters: Str, house: Text? = none) -> Draft {
  proved require @can_extend(draft)
  claim @continues(result, old draft, letters, house) and @is_tail(result.tail)

  draft.faults = faults_after(draft.faults, @advance(edit draft.tail, letters))
  if house is some(own) and letters != own { draft.departures += 1 }
  draft
}

// This would overflow past 2^56 sequences in one syllable, which the claims make an exception for.
fn faults_after(faults: Size, found: [Misleading]) -> Size { faults + found.size }

// Faults come first, so a house spelling gives way to avoid a sequence, and for nothing else.
fn Draft.cost(self) -> (Size, Size) { (@faults, @departures) }

pub spec fn is_choice(chosen: [Text], offers: [Offer]) -> Bool {
  chosen.size == offers.size and every at, letters in chosen { offers[at].spellings.has(letters) }
}

// Each house spelling is among those on offer.
spec fn have_house_spellings(offers: [Offer]) -> Bool {
  every offer in offers {
    if offer.house is some(letters) { offer.spellings.has(letters) }
  }
}

// Putting back any one house spelling would make the syllable mislead more.
pub spec fn Avoider.departs_only_to_avoid(self, chosen: [Text], house: [Text?]) -> Bool {
  every at, letters in chosen {
    if house.get(at) is some(some(own)) and letters != own {
      @found(letters_of(chosen)).size
        < @found(letters_of(chosen[..at] + [own] + chosen[at + 1..])).size
    }
  }
}

pub spec fn house_of(offers: [Offer]) -> [Text?] { offers.map(offer => offer.house) }

// How many of these sounds have a house spelling, and are spelled another way.
pub spec fn departures(chosen: [Text], house: [Text?]) -> Int {
  if chosen.size == 0 or house.size == 0 { return 0 }
  departure(chosen[0], house[0]) + departures(chosen[1..], house[1..])
}

spec fn departure(letters: [u8], house: Text?) -> Int {
  if house is some(own) and own != letters { 1 } else { 0 }
}

pub spec fn letters_of(spellings: [Text]) -> [u8] { spellings.flat_map(letters => letters.bytes) }

// Its count of departures has room for one more. A draft has at most one for each sound.
spec fn Avoider.can_extend(self, draft: Draft) -> Bool {
  @is_tail(draft.tail) and draft.departures < Size.largest()
}

// Whether next is the draft with these letters added.
spec fn Avoider.continues(self, next: Draft, draft: Draft, letters: [u8], house: Text?) -> Bool {
  next.tail == @tail_of(draft.tail + letters)
    and next.faults == draft.faults + @ending_among(draft.tail, letters).size
    and next.departures == draft.departures + departure(letters, house)
}

spec fn Avoider.comes_from(self, next: Draft, drafts: [Draft], offer: Offer) -> Bool {
  next.previous < drafts.size
    and next.choice < offer.spellings.size
    and @continues(next, drafts[next.previous], offer.spellings[next.choice], offer.house)
}

// Whether the first way has fewer faults than the other, or as many and no more departures.
spec fn is_no_worse(faults: Int, departed: Int, other_faults: Int, other_departed: Int) -> Bool {
  faults < other_faults or (faults == other_faults and departed <= other_departed)
}

// Whether the rival would fare at least as well as the draft with these letters added.
spec fn Avoider.is_as_good(self, rival: Draft, draft: Draft, letters: Text, house: Text?) -> Bool {
  rival.tail == @tail_of(draft.tail + letters)
    and is_no_worse(
      rival.faults,
      rival.departures,
      draft.faults + @ending_among(draft.tail, letters).size,
      draft.departures + departure(letters, house),
    )
}

// Each draft that's kept is one way to go on, and every way that has been tried has one that's as
// good. Those are all the ways from the drafts before `previous`, and its own before `choice`.
spec fn Avoider.is_best_so_far(
  self,
  best: Map<List<u8>, Draft>,
  drafts: [Draft],
  offer: Offer,
  previous: Int,
  choice: Int,
) -> Bool {
  (every tail, kept in best {
    tail == kept.tail and @is_tail(tail) and @comes_from(kept, drafts, offer)
  })
    and every i, draft in drafts {
      every j, letters in offer.spellings {
        if i < previous or (i == previous and j < choice) {
          @is_matched(best, draft, letters, offer.house)
        }
      }
    }
}

spec fn Avoider.is_matched(
  self,
  best: Map<List<u8>, Draft>,
  draft: Draft,
  letters: Text,
  house: Text?,
) -> Bool {
  best.get(@tail_of(draft.tail + letters)) is some(rival)
    and @is_as_good(rival, draft, letters, house)
}

// Each next draft is one way to go on, and every way to go on has one that's as good.
spec fn Avoider.is_next_step(self, next: [Draft], drafts: [Draft], offer: Offer) -> Bool {
  (every kept in next { @comes_from(kept, drafts, offer) }) and every draft in drafts {
    every letters in offer.spellings {
      any rival in next { @is_as_good(rival, draft, letters, offer.house) }
    }
  }
}

// The one draft for no sounds has just the syllable's edge, and each later list is the next step.
spec fn Avoider.are_drafts_for(self, drafts: [List<Draft>], offers: [Offer]) -> Bool {
  drafts.size == offers.size + 1
    and drafts[0].size == 1
    and @continues(drafts[0][0], Draft { tail: [], faults: 0 }, "-", none)
    and (every at, offer in offers { @is_next_step(drafts[at + 1], drafts[at], offer) })
    and drafts[offers.size].size > 0
    and every draft in drafts[offers.size] {
      @is_tail(draft.tail) and draft.departures <= offers.size
    }
}

// The faults of the syllable that a draft becomes, if the rest of its sounds have these spellings.
spec fn Avoider.total(self, draft: Draft, rest: [Text]) -> Int {
  draft.faults + @ending_among(draft.tail, letters_of(rest) + "-").size
}

spec fn Avoider.is_cheapest(self, index: Int, drafts: [Draft]) -> Bool {
  drafts.get(index) is some(best) and every draft in drafts {
    is_no_worse(@total(best, []), best.departures, @total(draft, []), draft.departures)
  }
}

// With these spellings for the rest of its sounds, the draft ends up costing what the last does.
spec fn Avoider.costs_the_same(
  self,
  draft: Draft,
  rest: [Text],
  house: [Text?],
  last: Draft,
) -> Bool {
  @total(draft, rest) == @total(last, [])
    and draft.departures + departures(rest, house) == last.departures
}
