#!/bin/sh
# A program that says `must not panic`, and has a claim of its own, can save and load its own
# records, even those that don't read back exactly.
set -eu

. test/support/new_importer.sh

cat > src/main.stet <<'END'
must not panic

import bytes { Bytes }
import local/iceberg { Handle, Table }

data Person { height: F64, skills: Map<Text, Int>, boss: Handle<Person>? = none, visits: Int = 0 }
Person is Bytes { skip visits }

fn load_staff(saved: [u8]) -> Table<Text, Person> {
  claim if succeeds { result.size <= 50 }

  Table<Text, Person>.load(saved, max_capacity: 50)
}

fn main() {
  var staff = Table<Text, Person>.new(50, seed: 1)
  ann = staff.put("Ann", Person { height: 1.7, skills: Map() })
  Console.print(load_staff(staff.save()).key_at(ann) else "nobody")
}
END

stet prove --thorough
