#!/bin/sh
# Releases separate programs that import the package, as a user would. The package's own proofs
# can't stand in for this, since an importer's release proves things afresh.
set -eu

package=$PWD
project=$(mktemp -d)
trap 'rm -rf "$project"' EXIT
cd "$project"
stet new . tool empty >/dev/null
stet add "$package" local/respell

# Releases the program on standard input, and checks what it prints.
release() {
  cat >src/main.stet
  stet release
  printed=$(out/main)
  if [ "$printed" != "$1" ]; then
    echo "the released program printed '$printed', and not '$1'" >&2
    exit 1
  fi
}

# A program with no claims of its own shouldn't depend on the prover at all. It would if one of our
# pub functions had a `proved require`, even in core/.
expect_no_proofs() {
  if ! grep -q 'has no proved claims' out/main.report; then
    echo "a program with no claims had to prove some of the package's" >&2
    exit 1
  fi
}

# Prints README.md's first block in this language.
first_block() {
  awk -v fence='```'"$1" '
    $0 == fence { is_inside = 1; next }
    is_inside && /^```/ { exit }
    is_inside' "$package/README.md"
}

# README.md's first example has to print just what's shown below it.
first_block stet | release "$(first_block text)"
expect_no_proofs

release fuh-NET-ik <<'END'
import local/respell { Respeller }

fn main() { Console.print(Respeller(respell.english()).respell_entry("/fəˈnɛtɪk/").text) }
END
expect_no_proofs

# These claims rest on those of each public call, so our proofs are made again in this program.
release "fuh-NET-ik fuh-NET-ik 7" <<'END'
import local/respell { Entry, Respeller, Respelling, SpelledSound }

fn respelled(respeller: Respeller, text: Str) -> Respelling {
  claim if succeeds {
    every word in result.words {
      every syllable in word { syllable.sounds.count(sound => sound.kind != :consonant) == 1 }
    }
  }

  respeller.respell(text)
}

fn entry_for(respeller: Respeller, text: Str) -> Entry {
  claim if succeeds { result.readings.all_distinct(reading => reading.text) }

  respeller.respell_entry(text)
}

fn key_for(respellings: [Respelling]) -> List<SpelledSound> {
  claim result.all_distinct(line => line)

  respell.combined_key(respellings)
}

fn main() {
  respeller = Respeller(respell.english())
  word = respelled(respeller, "/fəˈnɛtɪk/")
  entry = entry_for(respeller, "/fəˈnɛtɪk/")
  Console.print("{word.text} {entry.text} {key_for(entry.readings).size}")
}
END
