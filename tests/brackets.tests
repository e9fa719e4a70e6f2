// Gives slashes and square brackets every kind of meaning, and checks that each one keeps it.

import respell { Respeller, Scheme }

// What a scheme may list a character as, by a line with a ? for it, and a character with the same
// meaning that's never a bracket.
table Role         | line: Str                     | stand_in: Str? {
  unlisted         | ""                            | none
  consonant        | "consonant ? k | k | key"     | "k"
  vowel            | "vowel ? o | oh | go"         | "o"
  primary_stress   | "primary_stress ?"            | "ˈ"
  secondary_stress | "secondary_stress ?"          | "ˌ"
  syllable_break   | "syllable_break ?"            | "."
  part_of_a_symbol | "consonant ?t? | ch | church" | none
}

// The respelling, or the kind of refusal.
fn outcome(respeller: Respeller, text: Str) -> Text {
  respelling = respeller.respell(text) catch error {
    return match error {
      :unknown_symbols(found) => "{found.size} unknown"
      :no_vowel(_) => "no vowel"
      :stray_stress(_) => "stray stress"
      :empty => "empty"
    }
  }

  respelling.text
}

test "a character that's listed on its own has its meaning, and any other pair is brackets" {
  listed = each("/", "[", "]")
  role = each(Role.all)
  respeller = Respeller(Scheme.parse("vowel a | ah | spa\n{role.line.replace("?", listed)}"))
  for inside in ["", "a", " a a ", "{listed}a", "a{listed}", "{listed}a{listed}", "/a/", "[a]"] {
    for (opening, closing) in [("/", "/"), ("[", "]")] {
      text = "{opening}{inside}{closing}"
      is_brackets = role.stand_in is none or (opening != listed and closing != listed)

      // The dots mean nothing at a word's edge, and keep what's inside from being brackets.
      meant = if is_brackets { inside.trim() } else { text }
      plain = meant.replace(listed, role.stand_in else listed)
      expected = if plain.is_empty() { "empty" } else { outcome(respeller, ".{plain}.") }
      expect (text, outcome(respeller, text)) == (text, expected)
    }
  }
}
