#!/bin/sh
# A program that says `must not panic` can use every method. Only a project of its own shows that,
# since an importer's proof doesn't see into the package as the package's own does.
set -eu

. test/support/new_importer.sh

cat > src/main.stet <<'END'
must not panic

import local/iceberg { Table }

fn main() {
  var depths = Table<Text, Int>.new(1000, seed: 1)
  seal = depths.put("seal", 600)
  tiny_ref = depths.tiny_ref_of("seal") else return
  _ = (depths.get("seal"), depths.has("seal"), depths.follow("seal", tiny_ref))
  _ = (depths.handle_of("seal"), depths.handle_by("seal", key => key == "seal"))
  _ = (depths.at(seal), depths.key_at(seal), depths.level_at(seal))
  depths.each((_, key, _) => Console.print(key))
  depths.retain((_, depth) => depth > 0)
  depths.remove_at(seal)
  depths.remove("seal")
  depths.clear()
  Console.print("{depths.occupancy}")
}
END

stet prove --thorough
