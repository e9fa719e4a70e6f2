// Prints a small directory with respellings and one key for all of it. Given transcriptions as
// arguments, it respells those instead.

import respell { Respeller, Respelling }

const directory: List<(Text, Text)> = [
  ("Siobhán", "/ʃɪˈvɔːn/"),
  ("Saoirse", "/ˈsɪərʃə/"),
  ("Gillespie", "/ɡɪˈlɛspi/"),
  ("Leicester", "/ˈlɛstər/"),
]

fn main() -> u8 {
  respeller = Respeller(respell.english())
  given = Env.args().map(argument => ("{argument}", "{argument}"))
  rows = if given.is_empty() { directory } else { given }

  var respellings = List<Respelling>()
  for (name, transcription) in rows {
    respelling = respeller.respell(transcription) catch error {
      Log.line("{error}")
      continue
    }

    Console.print("{name}: {respelling.text}")
    respellings.push(respelling)
  }

  if not respellings.is_empty() { Console.print("\nKey") }
  for line in respell.combined_key(respellings) { Console.print("  {line}") }
  if respellings.size == rows.size { 0 } else { 1 }
}
