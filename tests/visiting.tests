import iceberg { Table }
import ./helpers { Enough, clash, filled, keys_in_order, reloaded, table_of_clashes }

test "each visits every level's entries once" {
  map = table_of_clashes(160)
  var ids = List<Int>()
  map.each((handle, key, value) => {
    expect map.handle_of(key) == handle and value == key.id
    ids.push(key.id)
  })

  expect ids.sorted() == List.filled_by(160, id => id)
}

test "each stops at its closure's first failure" {
  var visits = 0
  expect table_of_clashes(5).each((_, _, _) => {
    visits += 1
    if visits == 2 { fail Enough {} }
  }) fails Enough {}

  expect visits == 2
}

test "retain rejects the handles of what it removes, and keeps the others" {
  var map = table_of_clashes(0)
  handles = List.filled_by(160, id => map.put(clash(id), id))
  map.retain((_, value) => value % 4 == 1)
  expect map.size == 40

  for id in 200..320 { map.put(clash(id), id) }
  for id, handle in handles {
    expect map.at(handle) == if id % 4 == 1 { some(id) } else { none }
  }
}

test "each can be called inside each" {
  map = table_of_clashes(5)
  var pairs = 0
  map.each((_, _, _) => map.each((_, _, _) => { pairs += 1 }))
  expect pairs == 25
}

test "each and retain reach every entry of a large table" {
  var map = Table<Int, ()>.new(300_000, seed: 1), visits = List.filled(300_000, 0)
  for key in 0..300_000 { map.put(key, ()) }
  map.retain((key, _) => key % 2 == 1)
  map.each((_, key, _) => { visits[key] += 1 })
  expect visits == List.filled_by(300_000, key => key % 2)
}

test "each and retain come to every entry once, in the same order, however full the table is" {
  var map = Table<Int, ()>.new(each(0, 160, 161, 1000), seed: 1)
  for size in 0..=map.capacity {
    if size > 0 { map.put(size - 1, ()) }
    visited = keys_in_order(map)
    var asked = List<Int>(), thinned = copy map
    thinned.retain((key, _) => {
      asked.push(key)
      key % 2 == 0
    })

    expect asked == visited and visited.sorted() == List.filled_by(size, key => key)
  }
}

fn first_visited(capacity: Size, keys: Size) -> List<Int> {
  keys_in_order(filled(capacity, seed: 1, packing: :turnover, keys: keys))[..5]
}

// These are on both sides of the size, and of the capacity, at which a walk stops being straight.
test first_visited {
  1000, 62   => [37, 18, 34, 52, 28]
  1000, 63   => [21, 20, 53, 14, 57]
  1000, 1000 => [586, 24, 3, 755, 589]
  160, 160   => [14, 35, 4, 49, 106]
  161, 160   => [76, 1, 20, 5, 33]
}

test "the order stays as it was while no key comes or goes, even through a save" {
  var map = filled(1000, seed: 1, packing: :turnover, keys: 1000)
  before = keys_in_order(map)
  for key in 0..1000 { map.put(key, key + 1) }
  map.remove(1000)
  expect keys_in_order(map) == before and keys_in_order(reloaded(map)) == before
}
