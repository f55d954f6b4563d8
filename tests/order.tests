// The order of `each` and `retain` comes from the hash. Choosing entries by that order mustn't
// leave a table with keys that crowd each other.
import iceberg { Table }

test "the first tenth of a table fits in a smaller one with the same seed" {
  var large = Table<Int, ()>.new(10_000, seed: 77), small = Table<Int, ()>.new(1000, seed: 77)
  for key in 0..10_000 { large.put(key, ()) }
  large.each((_, key, _) => {
    if small.size < 1000 { small.put(key, ()) }
  })

  expect small.size == 1000
}
