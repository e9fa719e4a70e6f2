// Checks a scheme, and indexes it for the steps of respelling. A mistake in a scheme is reported
// here, and not later by whichever word happens to meet it.

import unicode
import ./misleading { Avoider, Misleading }
import ./pairs { Pairs }
import ./phones { Kind }
import ./positions { Position, is_complete }
import ./scheme { CodaPair, HouseSpelling, Scheme, Sound, StandIn, SyllabicForm, VowelPair }
import ./syllabics { Syllabics }
import ./syllables { Onsets }
import ./symbols { Meaning, Symbols, is_written, keys_of }

pub type Inventory {
  pub readonly sounds: List<Sound>,
  pub readonly symbols: Symbols,
  pub readonly syllabics: Syllabics,
  pub readonly pairs: Pairs,
  pub readonly onsets: Onsets,
  pub readonly avoider: Avoider,
  pub readonly stand_ins: Map<Text, Text>,        // By the key of each one's glyph.
  pub readonly house_spellings: Map<Size, Text>,  // By the index of each one's sound.
}
  // Whatever sound a word has, it can be spelled wherever it is.
  claim every sound in @sounds {
    sound.symbols.size > 0 and is_complete(sound.spellings, sound.kind)
  }
  claim every keys: List<Text> {
    if @symbols.meaning_of(keys) is some(:sound(index, kind)) {
      @sounds.get(index) is some(sound) and sound.kind == kind
    }
  }
  claim every _, vowel in @pairs.vowels {
    vowel.1 != :consonant and @sounds.get(vowel.0) is some(sound) and sound.kind == vowel.1
  }
  claim every _, form in @syllabics.forms {
    @sounds.get(form) is some(sound) and sound.kind == :syllabic_consonant
  }

// A case holds the symbol, letters or cluster at fault. For no_symbol, it's the sound's example.
pub type SchemeError =
  | no_symbol(Text)
  | no_example(Text)
  | invalid_symbol(Text)
  | duplicate_symbol(Text)
  | invalid_letters(Text)
  | no_capitals(Text)
  | impossible_position(Text, Position)
  | incomplete_spellings(Text)
  | invalid_cluster(Text)
  | not_a_consonant(Text)
  | not_a_vowel(Text)
  | not_syllabic(Text)
  | invalid_stand_in(Text)
  | not_a_sound(Text)
  | two_house_spellings(Text)

pub SchemeError is Shown {
  fn text(self) -> Text {
    match self {
      :no_symbol(example) => "the sound with the example “{example}” has no symbol"
      :no_example(symbol) => "“{symbol}” has no example for the key"
      :invalid_symbol(symbol) => "“{symbol}” is empty, has a space or begins with a diacritic"
      :duplicate_symbol(symbol) => "“{symbol}” has two meanings"
      :invalid_letters(letters) => "“{letters}” isn't made of lower-case letters and apostrophes"
      :no_capitals(letters) => "“{letters}” has no capitals to show that it's stressed"
      :impossible_position(symbol, position) => "“{symbol}” is never in position {position.name}"
      :incomplete_spellings(symbol) => "“{symbol}” has no spelling for some positions"
      :invalid_cluster(cluster) => "“{cluster}” isn't consonants that may begin a syllable"
      :not_a_consonant(symbol) => "“{symbol}” isn't one of the table's consonants"
      :not_a_vowel(symbol) => "“{symbol}” isn't one of the table's vowels"
      :not_syllabic(symbol) => "“{symbol}” isn't one of the table's syllabic consonants"
      :invalid_stand_in(character) => "“{character}” isn't one character, or stands in for nothing"
      :not_a_sound(symbol) => "“{symbol}” isn't one of the table's sounds"
      :two_house_spellings(symbol) => "“{symbol}” has two different house spellings"
    }
  }
}

pub fn Inventory.new(scheme: Scheme) -> Inventory {
  claim if succeeds { result.follows(scheme) }

  sounds = scheme.sounds.map(sound => checked_sound(sound))
  symbols = symbols_of(scheme)
  onsets = onsets_of(scheme, symbols)
  sequences =
    scheme.misleading.map(one => Misleading { ..one, letters: checked_letters(one.letters) })
  pairs = pairs_of(scheme, symbols)
  syllabics = syllabics_of(scheme, symbols)
  stand_ins = stand_ins_of(scheme)
  house_spellings = house_spellings_of(scheme, symbols)
  avoider = Avoider(sequences)
  Inventory { sounds, symbols, syllabics, pairs, onsets, avoider, stand_ins, house_spellings }
}

fn checked_sound(take sound: Sound) -> Sound {
  claim if succeeds { is_copy_of(result, old sound) }
  claim if succeeds {
    result.symbols.size > 0 and is_complete(result.spellings, result.kind)
  }

  symbol = sound.symbols.first() else fail SchemeError.no_symbol(sound.example)
  if sound.example.is_blank() { fail SchemeError.no_example(symbol) }

  for edit spelling in sound.spellings {
    spelling.letters = checked_spelling(spelling.letters, sound.kind)
    if not spelling.position.admits(sound.kind) {
      fail SchemeError.impossible_position(symbol, spelling.position)
    }
  }

  if not is_complete(sound.spellings, sound.kind) { fail SchemeError.incomplete_spellings(symbol) }
  sound
}

fn checked_spelling(written: Str, kind: Kind) -> Text {
  claim if succeeds { is_composed(result, written) }

  letters = checked_letters(written)
  if kind.is_nucleus() and unicode.upper(letters) == letters {
    fail SchemeError.no_capitals(letters)
  }

  letters
}

// No letters would hide a sound, a capital would look like stress, and a hyphen or a space would
// look like a break.
fn checked_letters(letters: Str) -> Text {
  claim if succeeds { is_composed(result, letters) }

  is_valid = letters.char_list().first() is some(first)
    and not is_diacritic(first)
    and letters.char_list()
      .all(char => unicode.is_letter(char) or is_diacritic(char) or char is '\'' | '’')
    and unicode.lower(letters) == letters
    and not letters.char_list().any(unicode.is_upper)  // Some capitals have no lower case.
  if not is_valid { fail SchemeError.invalid_letters(letters) }
  unicode.nfc(letters)
}

fn is_diacritic(char: Char) -> Bool {
  unicode.category(char) is :nonspacing_mark | :spacing_mark | :enclosing_mark
}

fn symbols_of(scheme: Scheme) -> Symbols {
  claim if succeeds {
    knows_all(result, scheme, scheme.sounds.size) and knows_only(result, scheme)
  }

  var symbols = Symbols()
  define(edit symbols, scheme.primary_stress, :stress(:primary))
  define(edit symbols, scheme.secondary_stress, :stress(:secondary))
  define(edit symbols, scheme.syllable_break, :syllable_break)
  for index, sound in scheme.sounds {
    invariant knows_all(symbols, scheme, index) and knows_only(symbols, scheme)

    define(edit symbols, sound.symbols, :sound(index, sound.kind))
  }

  symbols
}

fn define(edit symbols: Symbols, written: [Text], meaning: Meaning) {
  claim if succeeds {
    every symbol in written { symbols.knows(symbol, meaning) }
  }

  claim only_gains(symbols, old symbols, written, meaning)

  for symbol in written {
    check_symbol(symbol)
    if not symbols.add(symbol, meaning) { fail SchemeError.duplicate_symbol(symbol) }
  }
}

fn check_symbol(symbol: Str) {
  chars = symbol.char_list()
  if chars.is_empty() or is_diacritic(chars[0]) or chars.any(char => char.is_space()) {
    fail SchemeError.invalid_symbol(symbol)
  }
}

fn onsets_of(scheme: Scheme, symbols: Symbols) -> Onsets {
  claim if succeeds { are_onsets_of(result, scheme, symbols) }

  var onsets = Onsets {}
  for symbol in scheme.coda_only {
    some([sound]) = consonants_in(symbol, symbols) else fail SchemeError.not_a_consonant(symbol)
    onsets.coda_only.push(sound)
  }

  for cluster in scheme.clusters {
    sounds = consonants_in(cluster, symbols) else fail SchemeError.invalid_cluster(cluster)
    if sounds.is_empty() or onsets.coda_only.has(sounds[0]) {
      fail SchemeError.invalid_cluster(cluster)
    }

    onsets.clusters.push(sounds)
  }

  onsets
}

// Returns none if the text holds anything else. A break just keeps symbols apart, as in "t.s".
fn consonants_in(text: Str, symbols: Symbols) -> List<Size>? {
  var sounds = List<Size>()
  for token in symbols.scan(keys_of(text)) {
    match try token.meaning {
      :sound(sound, :consonant) => sounds.push(sound)
      :syllable_break => {}
      else => return none
    }
  }

  sounds
}

fn pairs_of(scheme: Scheme, symbols: Symbols) -> Pairs {
  claim if succeeds {
    has_pairs(result, scheme.vowel_pairs, scheme.coda_pairs, symbols)
  }

  var pairs = Pairs {}
  for at, pair in scheme.vowel_pairs {
    invariant has_pairs(pairs, scheme.vowel_pairs[..at], [], symbols)

    (first, _) = vowel_of(pair.first, symbols)
    (second, _) = vowel_of(pair.second, symbols)
    joined = vowel_of(pair.joined, symbols)
    if pairs.vowels.get_or_insert((first, second), joined) != joined {
      fail SchemeError.duplicate_symbol("{pair.first} {pair.second}")
    }
  }

  for at, pair in scheme.coda_pairs {
    invariant has_pairs(pairs, scheme.vowel_pairs, scheme.coda_pairs[..at], symbols)

    (vowel, _) = vowel_of(pair.vowel, symbols)
    consonant = consonant_of(pair.consonant, symbols)
    joined = vowel_of(pair.joined, symbols)
    if pairs.vowels.get_or_insert((vowel, consonant), joined) != joined {
      fail SchemeError.duplicate_symbol("{pair.vowel} {pair.consonant}")
    }
  }

  pairs
}

fn vowel_of(symbol: Str, symbols: Symbols) -> (Size, Kind) {
  claim if succeeds {
    is_vowel(symbol, result.0, symbols) and symbols.knows(symbol, :sound(result.0, result.1))
  }

  match symbols.meaning_of(keys_of(symbol)) {
    some(:sound(sound, kind)) if kind is :vowel | :short_vowel => (sound, kind)
    else => fail SchemeError.not_a_vowel(symbol)
  }
}

fn syllabics_of(scheme: Scheme, symbols: Symbols) -> Syllabics {
  claim if succeeds { are_syllabics_of(result, scheme, symbols) }

  var forms = Map<Size, Size>()
  for at, form in scheme.syllabic_forms {
    invariant has_forms(forms, scheme.syllabic_forms[..at], symbols)

    plain = consonant_of(form.plain, symbols)
    some(:sound(syllabic, :syllabic_consonant)) =
      symbols.meaning_of(keys_of(form.syllabic)) else fail SchemeError.not_syllabic(form.syllabic)
    if forms.get_or_insert(plain, syllabic) != syllabic {
      fail SchemeError.duplicate_symbol(form.plain)
    }
  }

  Syllabics {
    forms,
    never_before: scheme.never_syllabic_before.map(symbol => consonant_of(symbol, symbols)),
    never_after: scheme.never_syllabic_after.map(symbol => consonant_of(symbol, symbols)),
  }
}

fn consonant_of(symbol: Str, symbols: Symbols) -> Size {
  claim if succeeds { symbols.knows(symbol, :sound(result, :consonant)) }

  match symbols.meaning_of(keys_of(symbol)) {
    some(:sound(sound, :consonant)) => sound
    else => fail SchemeError.not_a_consonant(symbol)
  }
}

// A stand-in may be a symbol too, so that a user can give the English scheme's ' a meaning.
fn stand_ins_of(scheme: Scheme) -> Map<Text, Text> {
  claim if succeeds { has_stand_ins(result, scheme.stand_ins) }

  var texts = Map<Text, Text>()
  for StandIn { character, text } in scheme.stand_ins {
    check_symbol(character)
    [key] = keys_of(character) else fail SchemeError.invalid_stand_in(character)
    if text.is_empty() { fail SchemeError.invalid_stand_in(character) }
    if texts.get_or_insert(key, text) != text { fail SchemeError.duplicate_symbol(character) }
  }

  texts
}

fn house_spellings_of(scheme: Scheme, symbols: Symbols) -> Map<Size, Text> {
  claim if succeeds { has_house_spellings(result, scheme.house_spellings, symbols) }

  var spellings = Map<Size, Text>()
  for at, house in scheme.house_spellings {
    invariant has_house_spellings(spellings, scheme.house_spellings[..at], symbols)

    some(:sound(sound, kind)) =
      symbols.meaning_of(keys_of(house.symbol)) else fail SchemeError.not_a_sound(house.symbol)
    letters = checked_spelling(house.letters, kind)
    if spellings.get_or_insert(sound, letters) != letters {
      fail SchemeError.two_house_spellings(house.symbol)
    }
  }

  spellings
}

pub spec fn Inventory.has_sound(self, index: Int, kind: Kind) -> Bool {
  @sounds.get(index) is some(sound) and sound.kind == kind
}

// The inventory has all that the scheme lists, and nothing else.
pub spec fn Inventory.follows(self, scheme: Scheme) -> Bool {
  @sounds.size == scheme.sounds.size
    and (every at, sound in @sounds { is_copy_of(sound, scheme.sounds[at]) })
    and knows_all(@symbols, scheme, scheme.sounds.size)
    and knows_only(@symbols, scheme)
    and has_pairs(@pairs, scheme.vowel_pairs, scheme.coda_pairs, @symbols)
    and are_syllabics_of(@syllabics, scheme, @symbols)
    and has_stand_ins(@stand_ins, scheme.stand_ins)
    and has_house_spellings(@house_spellings, scheme.house_spellings, @symbols)
    and are_onsets_of(@onsets, scheme, @symbols)
    and any sequences: List<Misleading> {
      @avoider.lists(sequences) and are_copies_of(sequences, scheme.misleading)
    }
}

// A copy may differ in how the accents of its letters are encoded.
spec fn is_copy_of(sound: Sound, given: Sound) -> Bool {
  sound.kind == given.kind
    and sound.symbols == given.symbols
    and sound.example == given.example
    and sound.spellings.size == given.spellings.size
    and every at, spelling in sound.spellings {
      spelling.position == given.spellings[at].position
        and is_composed(spelling.letters, given.spellings[at].letters)
    }
}

spec fn are_copies_of(sequences: [Misleading], given: [Misleading]) -> Bool {
  sequences.size == given.size and every at, sequence in sequences {
    sequence.anchor == given[at].anchor and is_composed(sequence.letters, given[at].letters)
  }
}

spec fn is_composed(letters: Str, given: Str) -> Bool {
  unicode.nfc(given) returns _ and unicode.nfc(given) == letters
}

// Every mark has its meaning, and so has every symbol of this many sounds.
spec fn knows_all(symbols: Symbols, scheme: Scheme, count: Int) -> Bool {
  (every mark in scheme.primary_stress { symbols.knows(mark, :stress(:primary)) })
    and (every mark in scheme.secondary_stress { symbols.knows(mark, :stress(:secondary)) })
    and (every mark in scheme.syllable_break { symbols.knows(mark, :syllable_break) })
    and every index, sound in scheme.sounds {
      if index < count {
        every symbol in sound.symbols { symbols.knows(symbol, :sound(index, sound.kind)) }
      }
    }
}

// Nothing has a meaning that the scheme doesn't give it.
spec fn knows_only(symbols: Symbols, scheme: Scheme) -> Bool {
  every keys: List<Text> {
    if symbols.meaning_of(keys) is some(meaning) {
      match meaning {
        :word_break => is_written(keys, " ")
        :syllable_break => is_among(keys, scheme.syllable_break)
        :stress(:primary) => is_among(keys, scheme.primary_stress)
        :stress(:secondary) => is_among(keys, scheme.secondary_stress)
        :stress(:unstressed) => false
        :sound(index, kind) => scheme.sounds.get(index) is some(sound)
          and sound.kind == kind
          and is_among(keys, sound.symbols)
      }
    }
  }
}

spec fn is_among(keys: [Text], written: [Text]) -> Bool {
  any symbol in written { is_written(keys, symbol) }
}

spec fn only_gains(symbols: Symbols, before: Symbols, written: [Text], meaning: Meaning) -> Bool {
  every keys: List<Text> {
    symbols.meaning_of(keys) == before.meaning_of(keys)
      or (before.meaning_of(keys) is none
        and symbols.meaning_of(keys) == meaning
        and is_among(keys, written))
  }
}

// These pairs are joined, and no others.
spec fn has_pairs(pairs: Pairs, listed: [VowelPair], codas: [CodaPair], symbols: Symbols) -> Bool {
  (every pair in listed {
    any sounds: (Size, Size) {
      pairs.vowels.get(sounds) is some(vowel) and is_pair(pair, sounds, vowel, symbols)
    }
  })
    and (every pair in codas {
      any sounds: (Size, Size) {
        pairs.vowels.get(sounds) is some(vowel) and is_coda_pair(pair, sounds, vowel, symbols)
      }
    })
    and every sounds, vowel in pairs.vowels {
      (any pair in listed { is_pair(pair, sounds, vowel, symbols) })
        or any pair in codas { is_coda_pair(pair, sounds, vowel, symbols) }
    }
}

spec fn is_pair(
  pair: VowelPair,
  sounds: (Size, Size),
  vowel: (Size, Kind),
  symbols: Symbols,
) -> Bool {
  is_vowel(pair.first, sounds.0, symbols)
    and is_vowel(pair.second, sounds.1, symbols)
    and vowel.1 is :vowel | :short_vowel
    and symbols.knows(pair.joined, :sound(vowel.0, vowel.1))
}

spec fn is_coda_pair(
  pair: CodaPair,
  sounds: (Size, Size),
  vowel: (Size, Kind),
  symbols: Symbols,
) -> Bool {
  is_vowel(pair.vowel, sounds.0, symbols)
    and symbols.knows(pair.consonant, :sound(sounds.1, :consonant))
    and vowel.1 is :vowel | :short_vowel
    and symbols.knows(pair.joined, :sound(vowel.0, vowel.1))
}

spec fn is_vowel(symbol: Str, sound: Size, symbols: Symbols) -> Bool {
  symbols.knows(symbol, :sound(sound, :vowel)) or symbols.knows(symbol, :sound(sound, :short_vowel))
}

spec fn are_syllabics_of(syllabics: Syllabics, scheme: Scheme, symbols: Symbols) -> Bool {
  has_forms(syllabics.forms, scheme.syllabic_forms, symbols)
    and are_consonants(syllabics.never_before, scheme.never_syllabic_before, symbols)
    and are_consonants(syllabics.never_after, scheme.never_syllabic_after, symbols)
}

spec fn has_forms(forms: Map<Size, Size>, listed: [SyllabicForm], symbols: Symbols) -> Bool {
  (every form in listed {
    any plain: Size {
      forms.get(plain) is some(syllabic) and is_form(form, plain, syllabic, symbols)
    }
  })
    and every plain, syllabic in forms {
      any form in listed { is_form(form, plain, syllabic, symbols) }
    }
}

spec fn is_form(form: SyllabicForm, plain: Size, syllabic: Size, symbols: Symbols) -> Bool {
  symbols.knows(form.plain, :sound(plain, :consonant))
    and symbols.knows(form.syllabic, :sound(syllabic, :syllabic_consonant))
}

spec fn are_consonants(sounds: [Size], listed: [Text], symbols: Symbols) -> Bool {
  sounds.size == listed.size
    and every at, sound in sounds { symbols.knows(listed[at], :sound(sound, :consonant)) }
}

// Just these characters are stand-ins, and none is for an empty text.
spec fn has_stand_ins(texts: Map<Text, Text>, listed: [StandIn]) -> Bool {
  (every one in listed {
    any key: Text {
      is_written([key], one.character) and texts.get(key) == one.text
    }
  })
    and every key, text in texts {
      text.size > 0 and any one in listed { is_written([key], one.character) and one.text == text }
    }
}

// Just these sounds have house spellings. So a scheme that gives one sound two isn't accepted.
spec fn has_house_spellings(
  spellings: Map<Size, Text>,
  listed: [HouseSpelling],
  symbols: Symbols,
) -> Bool {
  (every house in listed {
    any sound: Size {
      spellings.get(sound) is some(letters) and is_house_spelling(house, sound, letters, symbols)
    }
  })
    and every sound, letters in spellings {
      any house in listed { is_house_spelling(house, sound, letters, symbols) }
    }
}

spec fn is_house_spelling(
  house: HouseSpelling,
  sound: Size,
  letters: Str,
  symbols: Symbols,
) -> Bool {
  is_composed(letters, house.letters)
    and any kind: Kind { symbols.knows(house.symbol, :sound(sound, kind)) }
}

spec fn are_onsets_of(onsets: Onsets, scheme: Scheme, symbols: Symbols) -> Bool {
  onsets.clusters.size == scheme.clusters.size
    and (every at, cluster in onsets.clusters {
      consonants_in(scheme.clusters[at], symbols) == cluster
    })
    and onsets.coda_only.size == scheme.coda_only.size
    and every at, sound in onsets.coda_only {
      consonants_in(scheme.coda_only[at], symbols) is some([only]) and only == sound
    }
}
