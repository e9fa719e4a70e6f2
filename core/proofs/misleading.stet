// Why keeping one draft for each tail finds the best spelling of a syllable.

part of misleading

proof fn tail_has_each_ending(avoider: Avoider, text: [u8]) {
  claim avoider.ending(avoider.tail_of(text)) == avoider.ending(text)
}

proof fn tail_is_enough_for_a_byte(avoider: Avoider, text: [u8], byte: u8) {
  claim avoider.tail_of(avoider.tail_of(text) + [byte]) == avoider.tail_of(text + [byte])

  if not avoider.is_tail(text) { tail_is_enough_for_a_byte(avoider, text[1..], byte) }
}

// What comes before a text's tail makes no difference to what follows.
proof fn tail_is_enough(avoider: Avoider, text: [u8], letters: [u8]) {
  decreases letters.size

  spec tail = avoider.tail_of(text)

  claim avoider.tail_of(tail + letters) == avoider.tail_of(text + letters)
  claim avoider.ending_among(tail, letters) == avoider.ending_among(text, letters)

  if letters.last() is some(byte) {
    before = letters[..letters.size - 1]
    tail_is_enough(avoider, text, before)
    tail_is_enough_for_a_byte(avoider, text + before, byte)
    tail_is_enough_for_a_byte(avoider, tail + before, byte)
    tail_has_each_ending(avoider, text + letters)
  }
}

proof fn endings_add_up(avoider: Avoider, text: [u8], first: [u8], second: [u8]) {
  decreases second.size
  claim avoider.ending_among(text, first + second)
    == avoider.ending_among(text, first) + avoider.ending_among(text + first, second)

  if second.size > 0 {
    endings_add_up(avoider, text, first, second[..second.size - 1])
  }
}

proof fn step_keeps_total(avoider: Avoider, draft: Draft, next: Draft, rest: [Text]) {
  require rest.size > 0, next.tail == avoider.tail_of(draft.tail + rest[0])
  claim avoider.total(draft, rest) - draft.faults
    == avoider.ending_among(draft.tail, rest[0]).size + avoider.total(next, rest[1..]) - next.faults

  prove letters_of(rest) + "-" == rest[0] + (letters_of(rest[1..]) + "-")

  endings_add_up(avoider, draft.tail, rest[0], letters_of(rest[1..]) + "-")
  tail_is_enough(avoider, draft.tail + rest[0], letters_of(rest[1..]) + "-")
}

proof fn first_draft_counts_all(avoider: Avoider, first: Draft, chosen: [Text]) {
  require first.tail == avoider.tail_of("-"), first.faults == avoider.ending_among([], "-").size
  claim avoider.total(first, chosen) == avoider.found(letters_of(chosen)).size

  endings_add_up(avoider, [], "-", letters_of(chosen) + "-")
  tail_is_enough(avoider, "-", letters_of(chosen) + "-")
}

proof fn no_choice_is_better(
  avoider: Avoider,
  drafts: [List<Draft>],
  offers: [Offer],
  other: [Text],
  at: Int,
  index: Int,
  fewest: Int,
  departed: Int,
) {
  require drafts.size == offers.size + 1,
    is_choice(other, offers),
    0 <= at <= offers.size,
    0 <= index < drafts[at].size
  require every i in 0..offers.size { avoider.is_next_step(drafts[i + 1], drafts[i], offers[i]) }
  require every draft in drafts[offers.size] {
    is_no_worse(fewest, departed, avoider.total(draft, []), draft.departures)
  }

  decreases offers.size - at
  claim is_no_worse(
    fewest,
    departed,
    avoider.total(drafts[at][index], other[at..]),
    drafts[at][index].departures + departures(other[at..], house_of(offers)[at..]),
  )

  if at < offers.size {
    draft = drafts[at][index]
    if drafts[at + 1].find_where(
      rival => avoider.is_as_good(rival, draft, other[at], offers[at].house)
    ) is some(next) {
      no_choice_is_better(avoider, drafts, offers, other, at + 1, next, fewest, departed)
      step_keeps_total(avoider, draft, drafts[at + 1][next], other[at..])
    }
  }
}

proof fn putting_back_is_a_choice(chosen: [Text], offers: [Offer], at: Int, own: Text) {
  require is_choice(chosen, offers), 0 <= at < chosen.size, offers[at].spellings.has(own)
  claim is_choice(chosen[..at] + [own] + chosen[at + 1..], offers)
}

proof fn putting_back_departs_less(chosen: [Text], house: [Text?], at: Int, own: Text) {
  require 0 <= at < chosen.size, house.size == chosen.size, house[at] == own
  claim departures(chosen[..at] + [own] + chosen[at + 1..], house)
    == departures(chosen, house) - departure(chosen[at], house[at])

  if at > 0 {
    putting_back_departs_less(chosen[1..], house[1..], at - 1, own)
  }
}

// The claims of `choose` follow from those of its three steps.
proof fn cheapest_draft_is_best_choice(
  avoider: Avoider,
  drafts: [List<Draft>],
  offers: [Offer],
  best: Int,
  chosen: [Text],
) {
  spec house = house_of(offers)
  spec fewest = avoider.found(letters_of(chosen)).size
  spec departed = departures(chosen, house)

  require avoider.are_drafts_for(drafts, offers), avoider.is_cheapest(best, drafts[offers.size])
  require is_choice(chosen, offers),
    avoider.costs_the_same(drafts[0][0], chosen, house, drafts[offers.size][best])

  claim every other: List<Text> {
    if is_choice(other, offers) {
      is_no_worse(fewest, departed, avoider.found(letters_of(other)).size, departures(other, house))
    }
  } by {
    no_choice_is_better(avoider, drafts, offers, other, 0, 0, fewest, departed)
    first_draft_counts_all(avoider, drafts[0][0], other)
  }

  claim if have_house_spellings(offers) { avoider.departs_only_to_avoid(chosen, house) }

  first_draft_counts_all(avoider, drafts[0][0], chosen)

  // This cites the lemmas again. Using the first claim takes a search that fails in an importer.
  prove every at, letters in chosen {
    if have_house_spellings(offers) and house[at] is some(own) and letters != own {
      fewest < avoider.found(letters_of(chosen[..at] + [own] + chosen[at + 1..])).size
    }
  } by {
    if have_house_spellings(offers) and house[at] is some(own) {
      restored = chosen[..at] + [own] + chosen[at + 1..]

      // The proof passes here without this, but it spares an importer a search.
      putting_back_is_a_choice(chosen, offers, at, own)
      no_choice_is_better(avoider, drafts, offers, restored, 0, 0, fewest, departed)
      first_draft_counts_all(avoider, drafts[0][0], restored)
      putting_back_departs_less(chosen, house, at, own)
    }
  }
}
