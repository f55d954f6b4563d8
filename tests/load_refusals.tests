// What's refused as damaged, and what as not fitting.
import bytes { Bytes }
import iceberg { Hashed, Hasher, Table }
import ./helpers { Person, saved_staff }

test "a save that's cut short, added to or changed in any one byte is damaged" {
  var saved = saved_staff()
  for size in 0..saved.size {
    expect Table<Text, Person>.load(saved[..size], 50) fails :damaged
  }

  for byte in 0..256 {
    expect Table<Text, Person>.load(saved + [u8(byte)], 50) fails :damaged
  }

  for at in 0..saved.size {
    for change in 1..256 {
      saved[at] ^= u8(change)
      expect Table<Text, Person>.load(saved, 50) fails :damaged
      saved[at] ^= u8(change)
    }
  }

  expect Table<Text, Person>.load(saved, 50) succeeds
}

test "other types don't fit, unless the save is damaged or too large as well" {
  saved = saved_staff()
  expect Table<Int, Person>.load(saved, 50) fails :does_not_fit
  expect Table<Text, Int>.load(saved, 50) fails :does_not_fit
  expect Table<Text, Int>.load(saved, 49) fails :too_large
  expect Table<Text, Int>.load(saved[1..], 49) fails :damaged
}

data Span is Bytes { start: Int, end: Int }

Span is Hashed {
  fn hash(self, hasher: Hasher) -> Hasher { hasher.add(@start).add(@end) }
}

data SwappedSpan is Bytes { start: Int, end: Int }

SwappedSpan is Hashed {
  fn hash(self, hasher: Hasher) -> Hasher { hasher.add(@end).add(@start) }
}

fn saved_spans(capacity: Size) -> List<u8> {
  var spans = Table<Span, Int>.new(capacity, seed: 1)
  for i in 0..capacity { spans.put(Span { start: i, end: i + 1 }, i) }
  spans.save()
}

test "keys that now hash to other buckets don't fit" {
  saved = saved_spans(1000)
  expect Table<Span, Int>.load(saved, 1000).size == 1000
  expect Table<SwappedSpan, Int>.load(saved, 1000) fails :does_not_fit
}

test "keys that now hash differently are found, if there's only one bucket for them" {
  loaded = Table<SwappedSpan, Int>.load(saved_spans(50), 50)
  for i in 0..50 { expect loaded.get(SwappedSpan { start: i, end: i + 1 }) == i }
}

data Start { start: Int }
Start is Bytes { removed = ["end"] }

Start is Hashed {
  fn hash(self, hasher: Hasher) -> Hasher { hasher.add(@start) }
}

test "keys that are now equal don't fit" {
  var spans = Table<Span, Int>.new(50, seed: 1)
  spans.put(Span { start: 1, end: 2 }, 0)
  expect Table<Start, Int>.load(spans.save(), 50).has(Start { start: 1 })
  spans.put(Span { start: 1, end: 3 }, 0)
  expect Table<Start, Int>.load(spans.save(), 50) fails :does_not_fit
}
