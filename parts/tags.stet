// Searches a key's route without reading the entries. Each slot has a tag, which says that it's
// vacant or retired, or else is 16 bits of its key's hash. A bucket's tags are compared all at
// once.
//
// With 8 bits, one search in four would read a wrong entry from a full front bucket, and each such
// read is a cache miss.
import masks
import ./layout { Route, back_size, front_size }

pub type Tag = u16

pub const vacant: Tag = 0
pub const retired: Tag = 1

// A tag takes the hash's low bits, since the high ones choose the front bucket.
pub fn tag_of(hash: u64) -> Tag { max(u16.wrap(hash), retired + 1) }

// Returns a slot on the route that has this tag, and that `is_match` accepts.
pub inline fn search(tags: [Tag], route: Route, tag: Tag, is_match: fn(Int) -> Bool) -> Int? {
  first_match(route.front, large_mask(tags, route.front, tag), is_match)
    else first_match(route.first_back, small_mask(tags, route.first_back, tag), is_match)
    else first_match(route.second_back, small_mask(tags, route.second_back, tag), is_match)
    else first_match(route.overflow, large_mask(tags, route.overflow, tag), is_match)
}

// Chooses the slot for a new key: in its front bucket, or else in the emptier of its back buckets,
// or else in the overflow area. Returns none if they're all full.
pub inline fn vacancy(tags: [Tag], route: Route) -> Int? {
  front = large_mask(tags, route.front, vacant)
  if front != 0 { return route.front + masks.first_set_bit(front) }

  first = small_mask(tags, route.first_back, vacant)
  second = small_mask(tags, route.second_back, vacant)
  if second.count_ones() > first.count_ones() {
    return route.second_back + masks.first_set_bit(second)
  }

  if first != 0 { return route.first_back + masks.first_set_bit(first) }

  spare = large_mask(tags, route.overflow, vacant)
  if spare != 0 { route.overflow + masks.first_set_bit(spare) } else { none }
}

inline fn first_match(start: Int, candidates: u64, is_match: fn(Int) -> Bool) -> Int? {
  var left = candidates
  while left != 0 {
    slot = start + masks.first_set_bit(left)
    if is_match(slot) { return slot }
    left = masks.clear_first_set_bit(left)
  }

  none
}

// Returns a bit for each slot of a front bucket or of the overflow area, set if it has this tag.
inline fn large_mask(tags: [Tag], start: Int, tag: Tag) -> u64 {
  bucket = tags[start..start + front_size]
  masks.bitmask_x64(lane => bucket[lane] == tag)
}

// The same for a back bucket.
inline fn small_mask(tags: [Tag], start: Int, tag: Tag) -> u64 {
  bucket = tags[start..start + back_size]
  masks.bitmask_x16(lane => bucket[lane] == tag)
}
