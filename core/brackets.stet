// Finds the slashes or square brackets that may go around a transcription or an entry.

import ./symbols { Symbols }

// Finds the slashes or square brackets around all of these, unless the table gives either one a
// meaning.
pub fn outer_brackets(keys: [Text], symbols: Symbols) -> (Size, Size)? {
  first = try keys.find_where(key => key != " ")
  last = try keys.find_last_where(key => key != " ")
  are_brackets = first < last and (keys[first], keys[last]) is ("/", "/") | ("[", "]")
  if are_brackets and [first, last].all(at => symbols.meaning_of(keys[at..at + 1]) is none) {
    return (first, last)
  }

  none
}

// Turns the brackets around a whole transcription into spaces.
pub fn without_brackets(take keys: List<Text>, symbols: Symbols) -> List<Text> {
  claim result.size == (old keys).size
  claim every at, key in old keys {
    result[at] == key
      or (result[at] == " "
        and is_outer_bracket(old keys, at)
        and symbols.meaning_of([key]) is none)
  }

  if outer_brackets(keys, symbols) is some((first, last)) {
    keys[first] = " "
    keys[last] = " "
  }

  keys
}

spec fn is_outer_bracket(keys: [Text], at: Int) -> Bool {
  0 <= at < keys.size
    and ((keys[at] is "/" | "[" and keys[..at].all(key => key == " "))
      or (keys[at] is "/" | "]" and keys[at + 1..].all(key => key == " ")))
}
