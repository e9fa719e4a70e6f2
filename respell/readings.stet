// Respells the variants of an entry, and picks the readings to show.

part of respell

fn entry_of(take readings: List<Respelling>) -> Entry {
  claim result.readings == old readings and shows_its_readings(result)

  Entry {
    text: readings.map(reading => reading.text).join(" or "),
    key: key_for(sounds_in(readings.flat_map(reading => reading.words))),
    readings,
  }
}

fn Respeller.shown_readings(self, variants: [Variant]) -> List<Respelling> {
  claim succeeds == every variant in variants { @respell(variant.full) returns _ }
  claim if succeeds { result == @shown_for(variants) }
  claim if succeeds { @has_full_readings(result, variants) }

  var readings = List<Respelling>()
  for at, variant in variants {
    invariant readings == variants[..at].flat_map(earlier => @readings_in(earlier))
    invariant @has_full_readings(readings, variants[..at])

    readings.append(@readings_of(variant))
  }

  without_repeats(readings)
}

// Returns the full reading, and then any short one that isn't refused.
fn Respeller.readings_of(self, variant: Variant) -> List<Respelling> {
  claim succeeds == (@respell(variant.full) returns _)
  claim if succeeds { result == @readings_in(variant) }

  full = @respell(variant.full) catch reason {
    if reason is :empty { fail EntryError.empty_variant(variant.offset) }
    fail EntryError.refused_variant(variant.offset, reason)
  }

  shortened = variant.short else return [full]
  short = @respell(shortened) catch _ { return [full] }
  [full, short]
}

// Keeps the first reading with each text.
fn without_repeats(take readings: List<Respelling>) -> List<Respelling> {
  claim result == first_of_each_text(old readings)

  var kept = List<Respelling>(), shown = Set<Text>()
  for reading in take readings {
    invariant every text: Text { shown.has(text) == kept.any(earlier => earlier.text == text) }

    if shown.has(reading.text) { continue }
    shown.add(reading.text)
    kept.push(reading)
  }

  kept
}

spec fn shows_its_readings(entry: Entry) -> Bool {
  words = entry.readings.flat_map(reading => reading.words)
  entry.text == entry.readings.map(reading => reading.text).join(" or ")
    and is_key_for(entry.key, words.flat_map(word => sounds_of(word)))
}

spec fn Respeller.shown_for(self, variants: [Variant]) -> [Respelling] {
  first_of_each_text(variants.flat_map(variant => @readings_in(variant)))
}

// What `respell` gives for a variant's full transcription and then its short one, if it accepts
// them.
spec fn Respeller.readings_in(self, variant: Variant) -> [Respelling] {
  (if @respell(variant.full) returns full { [full] } else { [] })
    + if variant.short is some(text) and @respell(text) returns short { [short] } else { [] }
}

spec fn first_of_each_text(readings: [Respelling]) -> [Respelling] {
  claim result.all_distinct(reading => reading.text)
  claim every reading in readings { result.any(kept => kept.text == reading.text) }

  last = readings.last() else return []
  before = first_of_each_text(readings[..readings.size - 1])
  if before.any(earlier => earlier.text == last.text) { before } else { before + [last] }
}

spec fn Respeller.has_full_readings(self, shown: [Respelling], variants: [Variant]) -> Bool {
  every variant in variants {
    @respell(variant.full) returns full and shown.any(reading => reading.text == full.text)
  }
}
