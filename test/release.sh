#!/bin/sh
# Releases separate programs that import the package, as a user would. The package's own proofs
# can't stand in for this, since an importer's release proves things afresh.
set -eu

package=$PWD
project=$(mktemp -d)
trap 'rm -rf "$project"' EXIT
cd "$project"
stet new . tool empty >/dev/null
stet add "$package" local/respell

# Releases the program on standard input, and checks the first line that it prints.
release() {
  cat >src/main.stet
  stet release
  printed=$(out/main | sed -n 1p)
  if [ "$printed" != "$1" ]; then
    echo "the released program printed '$printed', and not '$1'" >&2
    exit 1
  fi
}

# README.md's first example.
awk '/^```stet/ { is_inside = 1; next } is_inside && /^```/ { exit } is_inside' \
  "$package/README.md" | release fuh-NET-ik

release fuh-NET-ik <<'END'
import local/respell { Respeller }

fn main() { Console.print(Respeller(respell.english()).respell_entry("/fəˈnɛtɪk/").text) }
END
