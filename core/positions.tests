// Names the positions of one phone. In the sketch, a is a short vowel and o is a long one.
fn positions_of(sketch: Str, syllable: Span, at: Size) -> Text {
  word = sketch.bytes.map(letter => Phone {
    sound: letter,
    kind: if letter == 'a' { :short_vowel } else if letter == 'o' { :vowel } else { :consonant },
  })

  spellings = Position.all.map(position => Spelling { letters: position.name, position })
  offered(spellings, word, syllable, at).join(" ")
}

test "the positions in a word of one syllable" {
  whole = Span { start: 0, nucleus: 2, end: 5 }
  expect positions_of("stamp", whole, 0) == "anywhere onset syllable_start word_start"
  expect positions_of("stamp", whole, 1) == "anywhere onset"
  expect positions_of("stamp", whole, 2) == "anywhere closed"
  expect positions_of("stamp", whole, 3) == "anywhere coda after_short_vowel"
  expect positions_of("stomp", whole, 3) == "anywhere coda"
  expect positions_of("stamp", whole, 4) == "anywhere coda syllable_end word_end"
}

test "the positions in the middle of a word" {
  to = Span { start: 1, nucleus: 2, end: 3 }
  expect positions_of("atooo", to, 1) == "anywhere onset syllable_start"
  expect positions_of("atooo", to, 2) == "anywhere open syllable_end"

  o = Span { start: 3, nucleus: 3, end: 4 }
  expect positions_of("atooo", o, 3) == "anywhere open alone syllable_start syllable_end"
}

test "spellings for some positions may add up to all of them" {
  closed = Spelling { letters: "i", position: :closed }
  expect is_complete([closed, Spelling { letters: "ih", position: :open }], :short_vowel)
  expect not is_complete([closed, Spelling { letters: "ih", position: :alone }], :short_vowel)
  expect is_complete([closed, Spelling { letters: "ih", position: :syllable_end }], :short_vowel)
  expect not is_complete([], each(Kind.all))
}

test "a spelling may name just the positions that its sound can be in" {
  kind = each(Kind.all)
  refused = Position.all.filter(position => not position.admits(kind))
  if kind == :consonant {
    expect refused == [:open, :closed, :alone]
  } else {
    expect refused == [:onset, :coda, :after_short_vowel]
  }
}
