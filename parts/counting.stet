// Lemmas about counting in a range of a list, as the occupancy figures do with a level's tags.

// A range's count has changed by just the share of the item at `at`, and only if that's in it.
pub spec fn differs_by_item<T: Exact>(
  before: [T],
  after: [T],
  at: Int,
  start: Int,
  end: Int,
  is_counted: fn(T) -> Bool,
) -> Bool {
  require 0 <= start <= end <= before.size, 0 <= at < before.size, after.size == before.size

  after[start..end].count(is_counted) - before[start..end].count(is_counted)
    == if start <= at < end { Int(is_counted(after[at])) - Int(is_counted(before[at])) } else { 0 }
}

// Counting some of a list's items is the same as counting their positions.
pub proof fn count_by_position<T: Exact>(
  items: [T],
  start: Int,
  end: Int,
  is_counted: fn(T) -> Bool,
  is_counted_at: fn(Int) -> Bool,
) {
  require 0 <= start <= end <= items.size
  require every at, item in items {
    is_counted_at(at) == (start <= at < end and is_counted(item))
  }

  claim items[start..end].count(is_counted) == range_list(0, items.size).count(is_counted_at)

  if items.size > 0 {
    last = items.size - 1
    count_by_position(items[..last], min(start, last), min(end, last), is_counted, is_counted_at)
  }
}

// A test passes fewer positions than another if it passes only some of that one's.
pub proof fn count_of_fewer(end: Int, extra: Int, fewer: fn(Int) -> Bool, more: fn(Int) -> Bool) {
  require 0 <= end, every at in 0..end { not fewer(at) or more(at) }
  claim range_list(0, end).count(fewer) + Int(0 <= extra < end and more(extra) and not fewer(extra))
    <= range_list(0, end).count(more)

  if end > 0 { count_of_fewer(end - 1, extra, fewer, more) }
}
