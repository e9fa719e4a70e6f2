// Lemmas for the claims in respell.stet.

part of respell

proof fn boundary_does_no_harm(
  respeller: Respeller,
  word: [Phone],
  previous: Syllable,
  first: Span,
  next: Syllable,
  second: Span,
) {
  require respeller.fills(previous, word, first),
    respeller.fills(next, word, second),
    first.end == second.start
  require syllables.is_right_boundary(
    word, first.nucleus, second.start, second.nucleus, respeller.inventory.onsets,
  )
  claim respeller.may_follow(next, previous)
}

proof fn words_keep_their_sounds(
  respeller: Respeller,
  words: [List<Syllable>],
  phones: [List<Phone>],
) {
  require words.size == phones.size
  require every at, word in words { respeller.spells_each(sounds_of(word), phones[at]) }
  claim respeller.are_sounds(
    words.flat_map(word => sounds_of(word)),
    phones.flat_map(word => transcription.indexes_of(word)),
  )

  if words.size > 0 {
    words_keep_their_sounds(respeller, words[..words.size - 1], phones[..words.size - 1])
  }
}

proof fn pairs_keep_their_sounds(listed: pairs.Pairs, read: [List<Phone>], written: [List<Phone>]) {
  require read.size == written.size
  require every at, word in read {
    listed.accounts_for(transcription.indexes_of(word), transcription.indexes_of(written[at]))
  }

  claim listed.accounts_for(
    read.flat_map(word => transcription.indexes_of(word)),
    written.flat_map(word => transcription.indexes_of(word)),
  )

  if read.size > 0 {
    last = read.size - 1
    pairs_keep_their_sounds(listed, read[..last], written[..last])
    pairs.accounts_for_both(
      listed,
      read[..last].flat_map(word => transcription.indexes_of(word)),
      written[..last].flat_map(word => transcription.indexes_of(word)),
      transcription.indexes_of(read[last]),
      transcription.indexes_of(written[last]),
    )
  }
}

proof fn join_gives_letters(spellings: [Text]) {
  claim spellings.join("") == misleading.letters_of(spellings)

  if spellings.size > 0 { join_gives_letters(spellings[..spellings.size - 1]) }
}
