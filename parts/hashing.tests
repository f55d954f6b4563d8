fn all_differ<K: Hashed>(keys: [K], seed: u64) -> Bool {
  Set.of(keys.map(key => hash_of(key, seed))).size == keys.size
}

test "different keys of each kind get different hashes" {
  seed: u64 = each(0, 1, 0xffff_ffff_ffff_ffff)
  expect all_differ([0, 1, -1, Int.min_value(), Int.max_value()], seed)
  expect all_differ<u8>([0, 1, 255], seed) and all_differ<i8>([0, 1, -1], seed)
  expect all_differ<u16>([0, 1, 256], seed) and all_differ<i16>([0, 256, -1], seed)
  expect all_differ<u32>([0, 1, 1 << 16], seed) and all_differ<i32>([0, 1 << 16, -1], seed)
  expect all_differ<u64>([0, 1, 1 << 32], seed)
  expect all_differ([false, true], seed) and all_differ<Char>(['a', 'b', 'é'], seed)
  expect all_differ<Text>(["", "a", "b", "ab", "ba"], seed)
  expect all_differ([[1, 2], [2, 1], [1, 1], [2, 2]], seed)
}

test "it matters where one part ends and the next begins" {
  expect all_differ<(Text, Text)>([("a", "bc"), ("ab", "c"), ("abc", ""), ("", "abc")], 7)
  expect all_differ<(List<Int>, List<Int>)>([([1], [2, 3]), ([1, 2], [3]), ([], [1, 2, 3])], 7)
}

test "the seed changes the hash" {
  expect hash_of(5, 1) != hash_of(5, 2)
  expect hash_of<Text>("five", 1) != hash_of<Text>("five", 2)
}
