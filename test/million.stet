// Saves and loads a table whose million entries have all been replaced.
import iceberg { Handle, Table }

const count = 1_000_000

fn check(holds: Bool, rule: Str) {
  if not holds { panic("expected that {rule}") }
}

fn main() {
  var map = Table<Int, Int>.new(count, seed: 1)
  check(map.save().size <= 1000, "a new table saves in 1,000 bytes")

  var stale = List<Handle<Int>>(), live = List<Handle<Int>>()
  for key in 0..count { stale.push(map.put(key, key)) }
  for key in 0..count {
    map.remove(key)
    live.push(map.put(key + count, key + count))
  }

  saved = map.save()
  loaded = Table<Int, Int>.load(saved, count)
  for key in 0..count {
    check(loaded.at(live[key]) == key + count, "a live handle finds its value")
    check(loaded.at(stale[key]) is none, "an old handle is rejected")
  }

  check(loaded.save() == saved, "the loaded table saves as the same bytes")
}
