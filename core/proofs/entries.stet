// Lemmas for the claims about writing out an entry.

part of entries

proof fn join_has_each_part(parts: [Part]) {
  claim parts.map(part => part.text).join("") == bytes_of(parts)

  if parts.size > 0 { join_has_each_part(parts[..parts.size - 1]) }
}
