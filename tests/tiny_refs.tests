import iceberg { Table, TinyRef }
import ./helpers { clash, table_of_clashes }

test "of all 256 bytes, just a key's own reference finds it" {
  map = table_of_clashes(160)
  for id in 0..160 {
    own = try map.tiny_ref_of(clash(id))
    expect own.byte < 160
    for byte in 0..256 {
      found = map.follow(clash(id), TinyRef { byte: u8(byte) })
      expect found == if byte == own.byte { some(id) } else { none }
    }
  }
}

test "a removed key's reference doesn't find the key that takes its slot" {
  var map = table_of_clashes(160)
  key = clash(each(0, 64, 65, 159))
  stale = try map.tiny_ref_of(key)
  map.remove(key)
  expect map.follow(key, stale) is none and map.tiny_ref_of(key) is none

  map.put(clash(500), 500)
  expect map.tiny_ref_of(clash(500)) == stale and map.follow(key, stale) is none
}

test "a stale reference finds its key's next entry in that slot, and a stale handle doesn't" {
  var staff = Table<Text, Int>.new(50, seed: 1)
  handle = staff.put("Ann", 51)
  tiny_ref = try staff.tiny_ref_of("Ann")
  staff.remove("Ann")
  staff.put("Ann", 23)
  expect staff.follow("Ann", tiny_ref) == 23 and staff.at(handle) is none
}

test "a key has the same reference just after it's put as it has later" {
  var map = table_of_clashes(0), early = List<TinyRef>()
  for id in 0..160 {
    map.put(clash(id), id)
    early.push(try map.tiny_ref_of(clash(id)))
  }

  for id, tiny_ref in early { expect map.tiny_ref_of(clash(id)) == tiny_ref }
}

test "a value can be changed through its reference" {
  var map = table_of_clashes(1)
  if edit map.follow(clash(0), try map.tiny_ref_of(clash(0))) is some(value) { value = 7 }
  expect map.get(clash(0)) == 7
}
