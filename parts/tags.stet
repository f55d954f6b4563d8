// Each slot has a tag, which says that it's vacant or retired, or else is 15 bits of its key's
// hash. By comparing a bucket's tags all at once, a table finds a key, or a vacant slot for a new
// one, without reading the other entries.
//
// With 8 bits, one search in four would read a wrong entry from a full front bucket, and each such
// read is a cache miss.
import masks
import ./layout { Home, Layout, Route, back_size, front_size, overflow_size }

pub type Tag = u16

pub const vacant: Tag = 0
pub const retired: Tag = 1

// Whether a slot with this tag holds an entry.
pub inline fn has_key(tag: Tag) -> Bool {
  claim result == (tag != vacant and tag != retired)

  tag > retired
}

// A tag takes the hash's low bits, since the high ones choose the front bucket. One bit is always
// set, so that it's neither vacant nor retired.
pub fn tag_of(hash: u64) -> Tag {
  claim has_key(result)

  u16.wrap(hash) | 2
}

// Returns a slot on the hash's route that has its tag, and that `is_match` accepts. It may leave
// out the overflow area unless `uses_overflow` is true.
//
// Nearly every search ends at the first such tag in the front bucket, or finds none at all. Only
// those two cases are inlined. A large table's speed depends on how many searches the processor can
// have waiting for memory at once, and so on how few instructions each one takes.
pub inline fn search(
  tags: [Tag],
  layout: Layout,
  hash: u64,
  uses_overflow: Bool,
  is_match: fn(Int) -> Bool,
) -> Int? {
  require tags.size == layout.slot_count()
  spec route = layout.route(hash)
  claim if result is some(slot) {
    route.has(slot) and tags[slot] == tag_of(hash) and is_match(slot)
  }

  claim if result is none {
    every slot in 0..tags.size {
      if route.has(slot) and tags[slot] == tag_of(hash) and is_match(slot) {
        route.has_in_overflow(slot) and not uses_overflow
      }
    }
  }

  front = layout.front_of(hash)
  candidates = large_mask(tags, front, tag_of(hash))
  if candidates != 0 {
    slot = front + masks.first_set_bit(candidates)
    if is_match(slot) { return slot }
  } else if not is_in_back(tags, layout.route(hash), tag_of(hash)) and not uses_overflow {
    return none
  }

  search_further(tags, layout, hash, is_match)
}

fn search_further(tags: [Tag], layout: Layout, hash: u64, is_match: fn(Int) -> Bool) -> Int? {
  require tags.size == layout.slot_count()
  claim if result is some(slot) { 0 <= slot < tags.size }

  search_route(tags, layout.route(hash), tag_of(hash), is_match)
}

// The plain search, which tries every slot on the route that has this tag.
inline fn search_route(tags: [Tag], route: Route, tag: Tag, is_match: fn(Int) -> Bool) -> Int? {
  claim if result is some(slot) { route.has(slot) and tags[slot] == tag and is_match(slot) }
  claim if result is none {
    every slot in 0..tags.size {
      if route.has(slot) and tags[slot] == tag { not is_match(slot) }
    }
  }

  first_match(route.front, large_mask(tags, route.front, tag), is_match)
    else first_match(route.first_back, small_mask(tags, route.first_back, tag), is_match)
    else first_match(route.second_back, small_mask(tags, route.second_back, tag), is_match)
    else first_match(route.overflow, large_mask(tags, route.overflow, tag), is_match)
}

// Chooses the slot for a new key: in its front bucket, going round from its home, or else in the
// emptier of its back buckets, or else in the overflow area. Returns none if they're all full.
pub inline fn vacancy(tags: [Tag], route: Route, home: Home) -> Int? {
  spec front_is_full = is_full(tags, route.front, front_size)
  spec back_is_full =
    is_full(tags, route.first_back, back_size) and is_full(tags, route.second_back, back_size)

  claim if result is some(slot) {
    route.has(slot) and tags[slot] == vacant
  } else {
    front_is_full and back_is_full and is_full(tags, route.overflow, overflow_size)
  }

  claim if result is some(slot) and not route.has_in_front(slot) {
    front_is_full
      and (route.has_in_first_back(slot) or route.has_in_second_back(slot) or back_is_full)
  }

  spec first_room = room_in(tags, route.first_back)
  spec second_room = room_in(tags, route.second_back)
  claim if result is some(slot) and front_is_full and not back_is_full {
    if second_room > first_room {
      route.has_in_second_back(slot)
    } else {
      route.has_in_first_back(slot)
    }
  }

  front = large_mask(tags, route.front, vacant)
  if front != 0 { return route.front + first_set_bit_from(front, home) }

  first = small_mask(tags, route.first_back, vacant)
  second = small_mask(tags, route.second_back, vacant)
  if second.count_ones() > first.count_ones() {
    return route.second_back + masks.first_set_bit(second)
  }

  if first != 0 { return route.first_back + masks.first_set_bit(first) }

  spare = large_mask(tags, route.overflow, vacant)
  if spare != 0 { route.overflow + masks.first_set_bit(spare) } else { none }
}

// Returns the first bit that's set at or after `start`, going round to bit 0 after bit 63.
inline fn first_set_bit_from(mask: u64, start: Home) -> Int {
  claim if mask != 0 { 0 <= result < 64 and has_bit(mask, result) }

  (masks.first_set_bit(mask.rotate_right(start)) + start) & 63
}

inline fn first_match(start: Int, candidates: u64, is_match: fn(Int) -> Bool) -> Int? {
  claim if result is some(slot) { has_bit(candidates, slot - start) and is_match(slot) }
  claim if result is none {
    every slot in start..start + 64 {
      if has_bit(candidates, slot - start) { not is_match(slot) }
    }
  }

  var left = candidates
  spec var done = 0
  while left != 0 {
    invariant every k in 0..64 { has_bit(left, k) == (k >= done and has_bit(candidates, k)) }
    invariant every tried in start..start + done {
      if has_bit(candidates, tried - start) { not is_match(tried) }
    }

    slot = start + masks.first_set_bit(left)
    prove has_bit(candidates, slot - start)
    if is_match(slot) { return slot }
    spec done = slot - start + 1
    left = masks.clear_first_set_bit(left)
  }

  none
}

// Returns a bit for each slot of a front bucket or of the overflow area, set if it has this tag.
inline fn large_mask(tags: [Tag], start: Int, tag: Tag) -> u64 {
  require 0 <= start and start + front_size <= tags.size
  claim every slot in start..start + 64 { has_bit(result, slot - start) == (tags[slot] == tag) }

  bucket = tags[start..start + front_size]
  masks.bitmask_x64(lane => bucket[lane] == tag)
}

// The same for a back bucket.
inline fn small_mask(tags: [Tag], start: Int, tag: Tag) -> u64 {
  require 0 <= start and start + back_size <= tags.size
  claim result < 1 << 16
  claim result.count_ones() == tags[start..start + 16].count(each => each == tag)
  claim every slot in start..start + 16 { has_bit(result, slot - start) == (tags[slot] == tag) }

  bucket = tags[start..start + back_size]
  masks.bitmask_x16(lane => bucket[lane] == tag)
}

// Whether either of the route's back buckets has this tag.
inline fn is_in_back(tags: [Tag], route: Route, tag: Tag) -> Bool {
  require route.first_back + back_size <= tags.size, route.second_back + back_size <= tags.size
  claim never panics

  first = tags[route.first_back..route.first_back + back_size]
  second = tags[route.second_back..route.second_back + back_size]
  masks.bitmask_x16(lane => (first[lane] == tag) | (second[lane] == tag)) != 0
}

spec fn is_full(tags: [Tag], start: Int, size: Int) -> Bool {
  start >= 0
    and start + size <= tags.size
    and every slot in start..start + size { tags[slot] != vacant }
}

pub spec fn room_in(tags: [Tag], back_start: Int) -> Int {
  bucket = tags.slice(back_start, back_start + back_size) else return 0
  bucket.count(tag => tag == vacant)
}
