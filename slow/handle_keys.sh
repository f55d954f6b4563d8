#!/bin/sh
# A program with a claim of its own has some of the package's claims proved again, for its keys. A
# float in a key can fail that, and a handle mustn't. Run this from the package's folder.
set -eu

. test/support/new_importer.sh

cat > src/main.stet <<'END'
must not panic

import local/iceberg { Handle, Table }

fn link(edit links: Table<(Handle<F64>, Handle<F64>), Int>, from: Handle<F64>, to: Handle<F64>) {
  claim if succeeds { links.size >= old links.size }

  links.put((from, to), 1)
}

fn main() {
  var depths = Table<Text, F64>.new(1000, seed: 1)
  var links = Table<(Handle<F64>, Handle<F64>), Int>.new(1000, seed: 2)
  seal = depths.put("seal", 600.0)
  link(edit links, seal, seal)
  links.remove((seal, seal))
}
END

stet prove --thorough
