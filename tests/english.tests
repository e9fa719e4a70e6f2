import respell { Respeller }

fn said(transcription: Str) -> Text { Respeller(respell.english()).respell(transcription).text }

test "everyday words" {
  expect said("/fəˈnɛtɪk/") == "fuh-NET-ik"
  expect said("/prəˌnʌnsiˈeɪʃn̩/") == "pruh-nun-see-AY-shuhn"
  expect said("/ˈhæ.pi/") == "HAP-ee"
  expect said("/ˌtæˈtuː/") == "tat-OO"
  expect said("/ˈɛkstrə/") == "EK-struh"
  expect said("/ʌpˈruːt/") == "up-ROOT"
  expect said("/ˈlɔːŋɪŋ/") == "LAWNG-ing"
  expect said("/ˈreɪdɪəʊ/") == "RAY-dih-oh"
}

test "names" {
  expect said("/ʃɪˈvɔːn/") == "shih-VAWN"
  expect said("/ˈwʊstərʃər/") == "WUUSS-ter-sher"
  expect said("/ˈsɜːrʃə ˈroʊnən/") == "SUR-shuh ROH-nuhn"
}

test "a sound's spelling follows its position" {
  expect said("ˈaɪlənd ˈpaɪlət ˈnaɪt") == "EYE-luhnd PY-luht NIGHT"
  expect said("ˈkɪtʃɪn ˈtiːtʃər") == "KITCH-in TEE-cher"
}

test "a dot keeps two symbols from being read as one" { expect said("ˈnʌt.ʃɛl") == "NUT-shel" }

test "spellings that would be said wrongly are avoided" {
  expect said("ˈɡɪv ˈɡaɪ ˈɡiːs") == "GHIV GHY GHEESS"
  expect said("ˈwɪnd ˈpʌt ˈluːk ˈbaʊ ˈbaʊl ˈwɔːrm") == "WIHND PUHT LOOHK BOU BOUL WAWRM"
}
