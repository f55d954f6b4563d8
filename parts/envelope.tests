import codec

test "an envelope, worked by hand" {
  saved = wrap(258, "hi")
  expect saved.starts_with("iceberg\n")
  expect codec.hex(saved[8..34]) == "0200000000000000" + "0201000000000000" + "01000000000000006869"
  expect saved[34..] == crc.crc64(0, saved[..34]).le_bytes()
}

test "what's wrapped opens, unless it's over the limit" (capacity: Size, body: List<u8>) {
  saved = wrap(capacity, body)
  expect open(saved, capacity) == Contents { capacity, body }
  if capacity > 0 { expect open(saved, capacity - 1) fails :too_large }
}

// An envelope for a capacity of 50, with one number changed and a checksum to match.
fn with_number(at: Int, number: u64) -> List<u8> {
  var saved = wrap(50, "hi")
  saved.store_le64(at, number)
  saved.store_le64(34, crc.crc64(0, saved[..34]))
  saved
}

test "a good checksum doesn't excuse a wrong start, size or capacity" {
  expect open(with_number(0, 0), 50) fails :damaged
  expect open(with_number(8, each(1, 3, u64.max_value())), 50) fails :damaged
  expect open(with_number(16, u64.max_value()), 1 << 56) fails :too_large
}

test "an unknown version doesn't fit, unless it's damaged or too large" {
  saved = with_number(24, each(0, 2, (1 << 32) + 1))
  expect open(saved, 50) fails :does_not_fit
  expect open(saved, 49) fails :too_large
  expect open(saved + [0], 49) fails :damaged
}

test "a refusal says why" {
  expect LoadRefusal.all.map(refusal => "{refusal}") == [
    "the save is damaged, or isn't a table's",
    "the saved table's capacity is over the limit",
    "the save doesn't fit this version of the package, or these keys and values",
  ]
}
