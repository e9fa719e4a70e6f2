// Checks a scheme's stand-ins.

part of inventory

// A stand-in may be a symbol too, so that a user can give the English scheme's ' a meaning.
fn stand_ins_of(scheme: Scheme) -> Map<Text, Text> {
  claim if succeeds { has_stand_ins(result, scheme.stand_ins) }

  var texts = Map<Text, Text>()
  for StandIn { character, text } in scheme.stand_ins {
    check_symbol(character)
    [key] = keys_of(character) else fail SchemeError.invalid_stand_in(character)
    if text.is_empty() { fail SchemeError.invalid_stand_in(character) }
    if texts.get_or_insert(key, text) != text { fail SchemeError.duplicate_symbol(character) }
  }

  texts
}

// Just these characters are stand-ins, and none is for an empty text.
spec fn has_stand_ins(texts: Map<Text, Text>, listed: [StandIn]) -> Bool {
  (every one in listed {
    any key: Text {
      is_written([key], one.character) and texts.get(key) == one.text
    }
  })
    and every key, text in texts {
      text.size > 0 and any one in listed { is_written([key], one.character) and one.text == text }
    }
}
