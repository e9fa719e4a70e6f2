import respell { Kind, Respeller }
import ./helpers { lines_of, said }

test "everyday words" {
  expect said("/fəˈnɛtɪk/") == "fuh-NET-ik"
  expect said("/prəˌnʌnsiˈeɪʃn̩/") == "pruh-nun-see-AY-shuhn"
  expect said("/ˈhæ.pi/") == "HAP-ee"
  expect said("/ˌtæˈtuː/") == "tat-OO"
  expect said("/ˈɛkstrə/") == "EK-struh"
  expect said("/ʌpˈruːt/") == "up-ROOT"
  expect said("/ˈlɔːŋɪŋ/") == "LAWNG-ing"
  expect said("/ˈreɪdɪəʊ/") == "RAY-dih-oh"
}

test "names" {
  expect said("/ʃɪˈvɔːn/") == "shih-VAWN"
  expect said("/ˈwʊstərʃər/") == "WUUSS-ter-sher"
  expect said("/ˈsɜːrʃə ˈroʊnən/") == "SUR-shuh ROH-nuhn"
}

test "the vowel of time is one syllable as Oxford's dictionaries write it" {
  expect said("/ˈtʌɪm/") == "TIGHM"
  expect said("/ˈpʌɪlət/") == "PY-luht"
}

test "a sound's spelling follows its position" {
  expect said("ˈaɪlənd ˈpaɪlət ˈnaɪt") == "EYE-luhnd PY-luht NIGHT"
  expect said("ˈkɪtʃɪn ˈtiːtʃər") == "KITCH-in TEE-cher"
}

test "h, w, ʍ and j have an apostrophe after the vowel of their syllable, and not before it" {
  respeller = Respeller(respell.english())
  rioja = respeller.respell("/rɪˈɒhə/")
  expect rioja.text == "rih-O'H-uh"
  expect lines_of(rioja.key).has("'h: h in hat")

  rowan = respeller.respell("/ˈrɒwən/")
  expect rowan.text == "RO'W-uhn"
  expect rowan.words[0].all(syllable => syllable.misleading.is_empty())

  expect said("/ˈmæjə ˈæʍə ˈɑːh ˈɪlj/") == "MA'Y-uh A'WH-uh AH'H IL'Y"
  expect said("/əˈhɛd ˈtwɪn ˈʍɛn ˈfjuː/") == "uh-HED TWIN WHEN FYOO"
}

test "hw begins a syllable, unless a stressed short vowel keeps its h" {
  expect said("/əˈhwaɪl ˈmiːn.hwaɪl/") == "uh-HWIGHL MEEN-hwighl"
  expect said("/ˌoʊvərˈhwɛlm ˈsʌmhwʌt/") == "oh-ver-HWELM SUM-hwut"
  expect said("/ˈhwɪtʃ ˈɪhwə/") == "HWITCH I'H-wuh"
  expect Respeller(respell.english()).respell_entry("/ˈnoʊˌ(h)wɛr/").text == "NOH-hwair or NOH-wair"
}

// English has no h after a syllable's vowel, so this goes by its words and not by the scheme's
// list.
test "each way that a word begins with h begins a syllable too, after any sound and mark" {
  scheme = respell.english()
  respeller = Respeller(scheme)
  word = each("hæt", "hjuːdʒ", "hwaɪl")
  mark = each("", ".", "ˌ")
  alone = respeller.respell(word).words[0][0].sounds
  for sound in scheme.sounds {
    before = "ˈtiː{sound.symbols[0]}"
    expect respeller.respell("{before}{mark}{word}").words[0].last()?.sounds == alone
  }
}

test "a dot keeps two symbols from being read as one" { expect said("ˈnʌt.ʃɛl") == "NUT-shel" }

test "spellings that would be said wrongly are avoided" {
  expect said("ˈɡɪv ˈɡaɪ ˈɡiːs") == "GHIV GHY GHEESS"
  expect said("ˈwɪnd ˈpʌt ˈluːk ˈbaʊ ˈbaʊl ˈwɔːrm") == "WIHND PUHT LOOHK BOU BOUL WAWRM"
}

test "a respelling isn't another word that's said differently" {
  expect said("ˈluːks ˈpʌts ˈwɪndz ˈblaʊz") == "LOOHKS PUHTS WIHNDZ BLOUZ"
  expect said("ˈstuːd ˈsaʊər ˈmaʊntɪn ˈdʊər") == "STOOHD SOU-er MOUN-tin DOOHR"
}

test "a last letter is doubled to keep a syllable from being of, both, son, ton or won" {
  expect said("/ˈɒf ˈbɒθəm ˈsɒnɪk ˈnjuːtɒn ˈwɒn/") == "OFF BOTTH-uhm SONN-ik NYOO-tonn WONN"
  expect said("/ˈkɒfi ˈdɒn ˈwɪnd ˈpɪnt ˈɒft ˈtɒnz/") == "KOF-ee DON WIHND PIHNT OFT TONZ"
}

// The tests below go through the whole scheme, so that no line of it can change unseen.

// A sound's symbols, a word with a gap for any of them, that word's respelling, and the sound's
// line in its key.
type Sample = (Text, Text, Text, Text)

const consonants: List<Sample> = [
  ("b", "ˈ_ɛd", "BED", "b: b in bed"),
  ("tʃ t͡ʃ ʧ", "ˈ_ɜː_", "CHURCH", "ch: ch in church"),
  ("d", "ˈ_ɒɡ", "DOG", "d: d in dog"),
  ("ð", "ˈ_ɪs", "DHISS", "dh: th in this"),
  ("f", "ˈ_æn", "FAN", "f: f in fan"),
  ("ɡ g", "ˈ_oʊ", "GOH", "g: g in go"),
  ("h", "ˈ_æt", "HAT", "h: h in hat"),
  ("dʒ d͡ʒ ʤ", "ˈ_æm", "JAM", "j: j in jam"),
  ("k", "ˈ_iː", "KEE", "k: k in key"),
  ("x", "ˈlɒ_", "LOKH", "kh: ch in Scottish loch"),
  ("l ɫ", "ˈ_ɛɡ", "LEG", "l: l in leg"),
  ("m", "ˈ_æp", "MAP", "m: m in map"),
  ("n", "ˈ_ɛt", "NET", "n: n in net"),
  ("ŋ", "ˈsɪ_", "SING", "ng: ng in sing"),
  ("p", "ˈ_ɛn", "PEN", "p: p in pen"),
  ("r ɹ", "ˈ_ɛd", "RED", "r: r in red"),
  ("s", "ˈ_ʌn", "SUN", "s: s in sun"),
  ("ʃ", "ˈ_ɪp", "SHIP", "sh: sh in ship"),
  ("t", "ˈ_ɒp", "TOP", "t: t in top"),
  ("θ", "ˈ_ɪn", "THIN", "th: th in thin"),
  ("v", "ˈ_æn", "VAN", "v: v in van"),
  ("w", "ˈ_ɛt", "WET", "w: w in wet"),
  ("ʍ", "ˈ_ɪtʃ", "WHITCH", "wh: wh in which"),
  ("j", "ˈ_ɛs", "YESS", "y: y in yes"),
  ("z", "ˈ_uː", "ZOO", "z: z in zoo"),
  ("ʒ", "ˈmɛ_ər", "MEZH-er", "zh: s in measure"),
]

// Each of these keeps the consonant after it.
const short_vowels: List<Sample> = [
  ("æ a", "ˈk_ti", "KAT-ee", "a: a in cat"),
  ("ɛ e", "ˈb_dɪŋ", "BED-ing", "e: e in bed"),
  ("ɪ", "ˈs_tər", "SIT-er", "i: i in sit"),
  ("ɒ", "ˈh_tər", "HOT-er", "o: o in hot"),
  ("ʌ", "ˈk_pə", "KUP-uh", "u: u in cup"),
  ("ʊ", "ˈf_tɪŋ", "FUUT-ing", "uu: oo in foot"),
]

const vowels: List<Sample> = [
  ("ə", "_ˈbaʊt", "uh-BOWT", "uh: a in about"),
  ("ɑː ɑ", "ˈf_ðər", "FAH-dher", "ah: a in father"),
  ("ɔː ɔ", "ˈl_fəl", "LAW-fuhl", "aw: aw in law"),
  ("iː i", "ˈs_lɪŋ", "SEE-ling", "ee: ee in see"),
  ("uː u", "ˈm_ni", "MOO-nee", "oo: oo in moon"),
  ("eɪ", "ˈd_li", "DAY-lee", "ay: ay in day"),
  ("aɪ ʌɪ", "ˈt_mz", "TIGHMZ", "igh: i in time"),
  ("ɔɪ", "ˈb_lər", "BOY-ler", "oy: oy in boy"),
  ("oʊ əʊ", "ˈɡ_li", "GOH-lee", "oh: o in go"),
  ("aʊ", "ˈk_bɔɪ", "KOW-boy", "ow: ow in cow"),
  ("ər əɹ ɚ", "ˈlɛt_", "LET-er", "er: er in letter"),
  ("ɜː ɜːr ɜːɹ ɜr ɜɹ ɝ ɝː əː", "ˈf_ðər", "FUR-dher", "ur: ur in fur"),
  ("ɑːr ɑːɹ ɑr ɑɹ", "ˈf_mər", "FAR-mer", "ar: ar in far"),
  ("ɔːr ɔːɹ ɔr ɔɹ", "ˈf_ti", "FOR-tee", "or: or in fork"),
  ("ɛː ɛə eə ɛər ɛəɹ eər eəɹ", "ˈh_pɪn", "HAIR-pin", "air: air in hair"),
  ("ɪər ɪəɹ", "ˈd_li", "DEER-lee", "eer: eer in deer"),
  ("ʊər ʊəɹ", "ˈp_li", "POOR-lee", "oor: our in tour"),
]

const syllabic_consonants: List<Sample> = [
  ("l̩ ɫ̩", "ˈbɒt_", "BOT-uhl", "uhl: le in bottle"),
  ("m̩", "ˈrɪð_", "RIDH-uhm", "uhm: m in rhythm"),
  ("n̩", "ˈbʌt_", "BUT-uhn", "uhn: on in button"),
]

fn samples_of(kind: Kind) -> List<Sample> {
  match kind {
    :consonant => consonants
    :short_vowel => short_vowels
    :vowel => vowels
    :syllabic_consonant => syllabic_consonants
  }
}

test "each sound is spelled and explained, by each of its symbols" {
  scheme = respell.english()
  respeller = Respeller(scheme)
  kind = each(Kind.all)
  for (symbols, word, expected, key_line) in samples_of(kind) {
    for symbol in symbols.words() {
      respelling = respeller.respell(word.replace("_", symbol))
      expect respelling.text == expected
      expect respelling.key.any(line => "{line}" == key_line and line.kind == kind)
    }
  }

  // No sound or symbol is without a sample.
  listed = scheme.sounds.filter(sound => sound.kind == kind).map(sound => sound.symbols.join(" "))
  expect listed == samples_of(kind).map(sample => sample.0)
}

test "the spellings that are kept for one position" {
  expect said("ˈmɛri ˈmætʃ ˈriːtʃ") == "MERR-ee MATCH REECH"
  expect said("ˈmɛ bɪˈɡɪn ˈdʌ") == "MEH bih-GHIN DUH"
  expect said("ˈaɪ ˈaɪs ˈmaɪ") == "EYE EYESS MY"
  expect said("ˈhaɪˌaɪ ˈsɒr ˈbiːr") == "HY-eye SORR BEER"
}

// A later spelling may only show once a user adds a sequence of their own, so these are compared.
test "just these sounds have a choice of spellings" {
  var choices = List<Text>()
  for sound in respell.english().sounds {
    if sound.spellings.size == 1 { continue }
    choices.push(sound.spellings.map(one => "{one.letters}:{one.position.name}").join(" "))
  }

  expect choices == [
    "tch:after_short_vowel ch:anywhere",
    "f:anywhere ff:syllable_end",
    "g:anywhere gh:onset",
    "h:onset 'h:coda",
    "n:anywhere nn:syllable_end",
    "rr:after_short_vowel r:anywhere",
    "s:anywhere ss:coda",
    "th:anywhere tth:syllable_end",
    "w:onset 'w:coda",
    "wh:onset 'wh:coda",
    "y:onset 'y:coda",
    "e:closed eh:anywhere",
    "i:closed ih:anywhere",
    "u:closed uh:anywhere",
    "oo:anywhere ooh:anywhere",
    "eye:syllable_start y:open igh:anywhere",
    "ow:anywhere ou:anywhere",
    "ar:anywhere ahr:anywhere",
    "or:anywhere awr:anywhere",
    "oor:anywhere oohr:anywhere",
  ]
}

test "the marks are just those of the IPA" {
  scheme = respell.english()
  expect scheme.primary_stress + scheme.secondary_stress + scheme.syllable_break == ["ˈ", "ˌ", "."]
}

test "just these clusters begin a syllable" {
  respeller = Respeller(respell.english())
  clusters = """
    pl bl kl ɡl fl sl pr br tr dr kr ɡr fr θr ʃr tw dw kw ɡw sw θw pj bj tj dj kj ɡj mj nj fj vj hj
    sp st sk sm sn sf spl spr str skr skw spj stj skj hw
    """.words()
    .map(cluster => "{cluster}")
  for cluster in clusters {
    expect respeller.respell("ə{cluster}ə").text.starts_with("uh-")
  }

  expect respell.english().clusters.sorted() == clusters.sorted()
}

test "any one consonant begins a syllable, apart from ŋ" {
  respeller = Respeller(respell.english())
  for (symbols, _, _, _) in consonants {
    word = respeller.respell("iː{symbols.cut(' ').0}iː")
    expect word.text.starts_with("ee-") == (symbols != "ŋ")
  }
}

// Each misleading sequence, a word that would have it, and how that word is respelled instead.
const traps: List<(Text, Text, Text)> = [
  ("ge", "ˈɡɛt", "GHET"),
  ("gi", "ˈɡɪv", "GHIV"),
  ("gy", "ˈɡaɪ", "GHY"),
  ("as:end", "ˈɡæs", "GASS"),
  ("es:end", "ˈjɛs", "YESS"),
  ("is:end", "ˈðɪs", "DHISS"),
  ("os:end", "ˈbɒs", "BOSS"),
  ("us:end", "ˈfʌs", "FUSS"),
  ("ys:end", "ˈfeɪs", "FAYSS"),
  ("ws:end", "ˈhaʊs", "HOWSS"),
  ("hs:end", "ˈdoʊs", "DOHSS"),
  ("ls:end", "ˈɛls", "ELSS"),
  ("ms:end", "ˈɡlɪms", "GLIMSS"),
  ("ns:end", "ˈfɛns", "FENSS"),
  ("rs:end", "ˈhɔːrs", "HORSS"),
  ("ind", "ˈwɪnd", "WIHND"),
  ("ild", "ˈbɪld", "BIHLD"),
  ("pint:start", "ˈpɪnt", "PIHNT"),
  ("yy", "ˈjaɪ", "YIGH"),
  ("put:start", "ˈpʌt", "PUHT"),
  ("pul:whole", "ˈpʌlsɪŋ", "PUHL-sing"),
  ("pulz:whole", "ˈpʌlz", "PUHLZ"),
  ("bul:whole", "ˈbʌlki", "BUHL-kee"),
  ("bulz:whole", "ˈbʌlz", "BUHLZ"),
  ("ful:whole", "ˈfʌlmər", "FUHL-mer"),
  ("fulz:whole", "ˈfʌlz", "FUHLZ"),
  ("push:whole", "ˈpʌʃ", "PUHSH"),
  ("bush:whole", "ˈbʌʃ", "BUHSH"),
  ("puss:whole", "ˈpʌs", "PUHSS"),
  ("ook", "ˈspuːk", "SPOOHK"),
  ("foot:start", "ˈfuːt", "FOOHT"),
  ("soot:whole", "ˈsuːt", "SOOHT"),
  ("soots:start", "ˈsuːts", "SOOHTS"),
  ("good:start", "ˈɡuːd", "GOOHD"),
  ("hood:start", "ˈhuːd", "HOOHD"),
  ("stood:start", "ˈstuːd", "STOOHD"),
  ("wood:start", "ˈwuːd", "WOOHD"),
  ("wool:start", "ˈwuːl", "WOOHL"),
  ("blood:start", "ˈbluːd", "BLOOHD"),
  ("flood:start", "ˈfluːd", "FLOOHD"),
  ("door:start", "ˈdʊər", "DOOHR"),
  ("floor:start", "ˈflʊərɪn", "FLOOHR-in"),
  ("bow:whole", "ˈbaʊ", "BOU"),
  ("bowz:whole", "ˈbaʊz", "BOUZ"),
  ("bowl:start", "ˈbaʊl", "BOUL"),
  ("low:end", "ˈplaʊ", "PLOU"),
  ("lowz:end", "ˈblaʊz", "BLOUZ"),
  ("mow:whole", "ˈmaʊ", "MOU"),
  ("mowz:whole", "ˈmaʊz", "MOUZ"),
  ("row:end", "ˈbraʊ", "BROU"),
  ("rowz:end", "ˈraʊz", "ROUZ"),
  ("show:whole", "ˈʃaʊər", "SHOU-er"),
  ("showz:whole", "ˈʃaʊz", "SHOUZ"),
  ("snow:whole", "ˈsnaʊti", "SNOU-tee"),
  ("snowz:whole", "ˈsnaʊz", "SNOUZ"),
  ("sow:whole", "ˈsaʊər", "SOU-er"),
  ("sowz:whole", "ˈsaʊz", "SOUZ"),
  ("tow:end", "ˈtaʊər", "TOU-er"),
  ("towz:end", "ˈtaʊz", "TOUZ"),
  ("own:start", "ˈaʊnsɪz", "OUN-siz"),
  ("blown:start", "ˈblaʊnt", "BLOUNT"),
  ("flown:start", "ˈflaʊndər", "FLOUN-der"),
  ("grown:start", "ˈɡraʊndɪŋ", "GROUN-ding"),
  ("mown:start", "ˈmaʊntɪn", "MOUN-tin"),
  ("shown:start", "ˈʃaʊn", "SHOUN"),
  ("sown:start", "ˈsaʊndɪŋ", "SOUN-ding"),
  ("thrown:start", "ˈθraʊn", "THROUN"),
  ("host:start", "ˈhɒst", "HOSST"),
  ("most:start", "ˈmɒst", "MOSST"),
  ("post:start", "ˈpɒst", "POSST"),
  ("war", "ˈkwɑːrk", "KWAHRK"),
  ("wor", "ˈswɔːrm", "SWAWRM"),
  ("of:whole", "ˈɒf", "OFF"),
  ("both:whole", "ˈbɒθəm", "BOTTH-uhm"),
  ("son:whole", "ˈsɒnɪk", "SONN-ik"),
  ("ton:whole", "ˈtɒnɪk", "TONN-ik"),
  ("won:whole", "ˈwɒn", "WONN"),
]

test "each misleading sequence is avoided" {
  respeller = Respeller(respell.english())
  for (_, word, expected) in traps { expect respeller.respell(word).text == expected }

  // No sequence is without a word.
  listed = respell.Scheme.parse("misleading {traps.map(trap => trap.0).join(" ")}")
  expect respell.english().misleading == listed.misleading
}
