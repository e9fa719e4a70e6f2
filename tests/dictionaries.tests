// Checks the English scheme against the ways that dictionaries write each vowel of English.

import ./helpers { said }

// A word for each of Wells's lexical sets, as Cambridge's dictionaries write it for Britain, as
// Oxford's do, and as American ones do.
const keywords: List<(Text, Text)> = [
  ("kɪt kɪt kɪt", "kit kit kit"),
  ("dres drɛs drɛs", "dress dress dress"),
  ("træp trap træp", "trap trap trap"),
  ("lɒt lɒt lɑt", "lot lot laht"),
  ("strʌt strʌt strʌt", "strut strut strut"),
  ("fʊt fʊt fʊt", "fuut fuut fuut"),
  ("bɑːθ bɑːθ bæθ", "bahth bahth bath"),
  ("klɒθ klɒθ klɔθ", "kloth kloth klawth"),
  ("nɜːs nəːs nɝs", "nurss nurss nurss"),
  ("fliːs fliːs flis", "fleess fleess fleess"),
  ("feɪs feɪs feɪs", "fayss fayss fayss"),
  ("pɑːm pɑːm pɑm", "pahm pahm pahm"),
  ("θɔːt θɔːt θɔt", "thawt thawt thawt"),
  ("ɡəʊt ɡəʊt ɡoʊt", "goht goht goht"),
  ("ɡuːs ɡuːs ɡus", "gooss gooss gooss"),
  ("praɪs prʌɪs praɪs", "prighss prighss prighss"),
  ("tʃɔɪs tʃɔɪs tʃɔɪs", "choyss choyss choyss"),
  ("maʊθ maʊθ maʊθ", "mowth mowth mowth"),
  ("skweər skwɛː skwɛər skwɛr", "skwair skwair skwair skwair"),
  ("stɑːt stɑːt stɑrt", "staht staht start"),
  ("nɔːθ nɔːθ nɔrθ", "nawth nawth north"),
  ("fɔːs fɔːs fɔrs", "fawss fawss forss"),
  ("nɪər nɪə nɪr", "neer neer neer"),
  ("kjʊər kjʊə kjʊr", "kyoor kyoor kyoor"),
]

test "each vowel is read, however a dictionary writes it" {
  (transcriptions, expected) = each(keywords)
  expect said(transcriptions) == expected
}
