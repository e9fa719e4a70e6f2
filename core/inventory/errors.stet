// Why a scheme is refused.

part of inventory

// A case holds the symbol, letters or cluster at fault. For no_symbol, it's the sound's example.
pub type SchemeError =
  | no_symbol(Text)
  | no_example(Text)
  | invalid_symbol(Text)
  | duplicate_symbol(Text)
  | invalid_letters(Text)
  | no_capitals(Text)
  | impossible_position(Text, Position)
  | incomplete_spellings(Text)
  | invalid_cluster(Text)
  | not_a_consonant(Text)
  | not_a_vowel(Text)
  | not_syllabic(Text)
  | invalid_stand_in(Text)
  | not_a_sound(Text)
  | two_house_spellings(Text)

pub SchemeError is Shown {
  fn text(self) -> Text {
    match self {
      :no_symbol(example) => "the sound with the example “{example}” has no symbol"
      :no_example(symbol) => "“{symbol}” has no example for the key"
      :invalid_symbol(symbol) => "“{symbol}” is empty, has a space or begins with a diacritic"
      :duplicate_symbol(symbol) => "“{symbol}” has two meanings"
      :invalid_letters(letters) => "“{letters}” isn't made of lower-case letters and apostrophes"
      :no_capitals(letters) => "“{letters}” has no capitals to show that it's stressed"
      :impossible_position(symbol, position) => "“{symbol}” is never in position {position.name}"
      :incomplete_spellings(symbol) => "“{symbol}” has no spelling for some positions"
      :invalid_cluster(cluster) => "“{cluster}” isn't consonants that may begin a syllable"
      :not_a_consonant(symbol) => "“{symbol}” isn't one of the table's consonants"
      :not_a_vowel(symbol) => "“{symbol}” isn't one of the table's vowels"
      :not_syllabic(symbol) => "“{symbol}” isn't one of the table's syllabic consonants"
      :invalid_stand_in(character) => "“{character}” isn't one character, or stands in for nothing"
      :not_a_sound(symbol) => "“{symbol}” isn't one of the table's sounds"
      :two_house_spellings(symbol) => "“{symbol}” has two different house spellings"
    }
  }
}
