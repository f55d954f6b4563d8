fn all_differ<K: Hashed>(keys: [K], seed: u64) -> Bool {
  Set.of(keys.map(key => hash_of(key, seeded(seed)))).size == keys.size
}

test "different keys of each kind get different hashes" {
  seed: u64 = each(0, 1, 0xffff_ffff_ffff_ffff)
  expect all_differ([0, 1, -1, Int.min_value(), Int.max_value()], seed)
  expect all_differ<u8>([0, 1, 255], seed) and all_differ<i8>([0, 1, -1], seed)
  expect all_differ<u16>([0, 1, 256], seed) and all_differ<i16>([0, 256, -1], seed)
  expect all_differ<u32>([0, 1, 1 << 16], seed) and all_differ<i32>([0, 1 << 16, -1], seed)
  expect all_differ<u64>([0, 1, 1 << 32], seed)
  expect all_differ([false, true], seed) and all_differ<Char>(['a', 'b', 'é'], seed)
  expect all_differ<Text>(["", "a", "b", "ab", "ba"], seed)
  expect all_differ([[1, 2], [2, 1], [1, 1], [2, 2]], seed)
}

test "it matters where one part ends and the next begins" {
  expect all_differ<(Text, Text)>([("a", "bc"), ("ab", "c"), ("abc", ""), ("", "abc")], 7)
  expect all_differ<(List<Int>, List<Int>)>([([1], [2, 3]), ([1, 2], [3]), ([], [1, 2, 3])], 7)
}

test "every byte of a text counts, and so does its size" {
  var texts = List<Text>()
  for size in 0..150 {
    texts.push("\0".repeat(size))
    for at in 0..size {
      texts.push("\0".repeat(at) + "x" + "\0".repeat(size - at - 1))
    }
  }

  expect all_differ(texts, each(0, 1))
}

test "it matters which order a text's words and blocks are in" {
  size = each(8, 16, 48)
  (x, y, z) = ("x".repeat(size), "y".repeat(size), "z".repeat(size))
  expect all_differ<Text>([x + y + z, x + z + y, y + x + z, y + z + x, z + x + y, z + y + x], 0)
}

test "the seed changes the hash" {
  expect hash_of(5, seeded(1)) != hash_of(5, seeded(2))
  expect hash_of<Text>("five", seeded(1)) != hash_of<Text>("five", seeded(2))
}
