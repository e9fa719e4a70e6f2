// Lemmas for the claims about reading a transcription.

part of transcription

proof fn parts_between_stresses(tokens: [Token]) {
  spec parts = tokens.split_where(token => token.meaning is some(:stress(_)))

  claim parts[0].any(stands_for_nucleus) == awaits_nucleus(tokens)
  claim parts[1..].all(part => part.any(stands_for_nucleus)) == has_nucleus_for_each_stress(tokens)

  if tokens.find_where(token => token.meaning is some(:stress(_))) is some(at) {
    parts_between_stresses(tokens[at + 1..])
  }
}
