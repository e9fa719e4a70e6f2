// Checks a scheme's syllabic forms, and their exceptions.

part of inventory

fn syllabics_of(scheme: Scheme, symbols: Symbols) -> Syllabics {
  claim if succeeds { are_syllabics_of(result, scheme, symbols) }

  var forms = Map<Size, Size>()
  for at, form in scheme.syllabic_forms {
    invariant has_forms(forms, scheme.syllabic_forms[..at], symbols)

    plain = consonant_of(form.plain, symbols)
    some(:sound(syllabic, :syllabic_consonant)) =
      symbols.meaning_of(keys_of(form.syllabic)) else fail SchemeError.not_syllabic(form.syllabic)
    if forms.get_or_insert(plain, syllabic) != syllabic {
      fail SchemeError.duplicate_symbol(form.plain)
    }
  }

  Syllabics {
    forms,
    never_before: scheme.never_syllabic_before.map(symbol => consonant_of(symbol, symbols)),
    never_after: scheme.never_syllabic_after.map(symbol => consonant_of(symbol, symbols)),
  }
}

spec fn are_syllabics_of(syllabics: Syllabics, scheme: Scheme, symbols: Symbols) -> Bool {
  has_forms(syllabics.forms, scheme.syllabic_forms, symbols)
    and are_consonants(syllabics.never_before, scheme.never_syllabic_before, symbols)
    and are_consonants(syllabics.never_after, scheme.never_syllabic_after, symbols)
}

spec fn has_forms(forms: Map<Size, Size>, listed: [SyllabicForm], symbols: Symbols) -> Bool {
  (every form in listed {
    any plain: Size {
      forms.get(plain) is some(syllabic) and is_form(form, plain, syllabic, symbols)
    }
  })
    and every plain, syllabic in forms {
      any form in listed { is_form(form, plain, syllabic, symbols) }
    }
}

spec fn is_form(form: SyllabicForm, plain: Size, syllabic: Size, symbols: Symbols) -> Bool {
  symbols.knows(form.plain, :sound(plain, :consonant))
    and symbols.knows(form.syllabic, :sound(syllabic, :syllabic_consonant))
}

spec fn are_consonants(sounds: [Size], listed: [Text], symbols: Symbols) -> Bool {
  sounds.size == listed.size
    and every at, sound in sounds { symbols.knows(listed[at], :sound(sound, :consonant)) }
}
