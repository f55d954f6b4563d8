#!/bin/sh
# One run of an importer saves a table and two links to files, and another run follows those links.
set -eu

. test/support/new_importer.sh
allow 'may edit $2, $3'

cat > src/main.stet <<'END'
import bytes { Bytes }
import io
import local/iceberg { Handle, Table, TinyRef }

data Person is Bytes { age: Int, boss: Handle<Person>? = none }

fn save(table_file: Path, links_file: Path) {
  var staff = Table<Text, Person>.new(50, seed: 1)
  ann = staff.put("Ann", Person { age: 51 })
  staff.put("Bo", Person { age: 29, boss: ann })
  bo = staff.tiny_ref_of("Bo") else panic("Bo has a reference")
  io.save(table_file, staff.save())
  io.save(links_file, bytes.encode((ann, bo)))
}

fn describe(staff: Table<Text, Person>, handle: Handle<Person>) -> Text? {
  "{try staff.key_at(handle)} {(try staff.at(handle)).age}"
}

fn load(table_file: Path, links_file: Path) -> Text? {
  staff = Table<Text, Person>.load(io.read(table_file), max_capacity: 50)
  (ann, tiny_ref) = try bytes.try_decode<(Handle<Person>, TinyRef)>(io.read(links_file))
  bo = try staff.follow("Bo", tiny_ref)
  found = "{try describe(staff, ann)}; {try describe(staff, try bo.boss)}; {bo.age}"
  "{staff.size} of {staff.capacity}; {staff.occupancy}; {found}"
}

fn main() {
  [job, table_file, links_file] = Env.args() else panic("it takes a job and two files")
  if job == "save" { return save("{table_file}", "{links_file}") }
  Console.print(load("{table_file}", "{links_file}") else "a link is broken")
}
END

stet build src/main.stet --dev -o tmp/main
tmp/main save staff links
tmp/main save staff_again links
cmp staff staff_again
found=$(tmp/main load staff links)
echo "$found"
[ "$found" = "2 of 50; front 2/64, back 0/32, overflow 0/64; Ann 51; Ann 51; 29" ]
