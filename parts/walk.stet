// The order in which `each` and `retain` come to a table's slots. A cache may evict entries by
// their place in it, and its next keys go to every bucket, so no choice of places should favor some
// buckets over others.
//
// A walk takes the slots as rows of 16, which is a back bucket or a quarter of a front one. It
// makes a pass for each column, so a long part of it draws on all the buckets. A pass goes over the
// table in laps. Their strides differ, so that the same part of each pass is in different buckets:
//
//     column 0:  rows 0, 2, 4 …   1, 3, 5 …
//     column 1:  rows 0, 3, 6 …   1, 4, 7 …   2, 5, 8 …
//
// The last lap leads back to the first, so a walk can start at any slot.
import ./hashing { Hasher }
import ./layout { Slot, back_size, route_size }
import ./tags { Tag, has_key, vacant }

// ## Choosing a table's order

// `start` is any number, and chooses the first slot.
pub data Order { start: u64, gait: Gait }

// Whether a pass goes in laps, as above, or straight down its column in one. Each lap takes time to
// start, which would slow a tiny or nearly empty table the most. Such a table has too few entries
// to crowd its buckets, so it's walked straight.
pub type Gait = in_laps | straight

// A table of up to this capacity is tiny, since any one key's slots could hold all of its entries.
const tiny_capacity = route_size

// A table is nearly empty if its capacity is at least this many times its size.
const nearly_empty_ratio = 16

// If the order never changed, a cache that skips some places in it would never free their slots,
// and the back buckets would fill one by one. So it starts at an entry that's drawn by `used_sum`,
// the sum of the used slots' numbers. That changes as keys come and go, so any entry is as likely
// at any place. It also follows from the slots alone, so a loaded table has the order of the saved
// one.
pub inline fn choose_order(
  tags: [Tag],
  capacity: Size,
  size: Size,
  used_sum: u32,
  hasher: Hasher,
) -> Order {
  if capacity > tiny_capacity and size > capacity / nearly_empty_ratio {
    // An empty slot won't do, since evicting from there would empty the emptiest buckets first.
    for attempt in 0..tags.size {
      start = hashing.hash_of((used_sum, attempt), hasher) % u64(tags.size)
      if has_key(tags[Int(start)]) { return Order { start, gait: :in_laps } }
    }
  }

  Order { start: 0, gait: :straight }
}

// ## Visiting the used slots

// Calls `visit` on each slot that has a key's tag, in the order of a walk.
pub inline fn each_used<E>(tags: [Tag], order: Order, visit: fn(Int) fails E) fails E {
  require tags.size > 0
  claim if succeeds {
    every slot in 0..tags.size { visit_slot(slot).calls.size == Int(has_key(tags[slot])) }
  } except [visit]

  var walk = Walk(order, tags.size)
  loop {
    decreases walk.laps_left

    // Each used slot that has been passed was visited once, and no other has been visited.
    invariant every other in 0..tags.size {
      visit_slot(other).calls.size == Int(not walk.has(other) and has_key(tags[other]))
    }

    var lap = walk.next_lap() else break
    while lap.next() is some(slot) {
      invariant every other in 0..tags.size { not (walk.has(other) and lap.has(other)) }
      invariant every other in 0..tags.size {
        visit_slot(other).calls.size
          == Int(not (walk.has(other) or lap.has(other)) and has_key(tags[other]))
      }

      tags.prefetch(lap.upcoming())
      if has_key(tags[slot]) { visit_slot(slot, visit) }
    }
  }
}

// A claim can count the calls of this function, as it can't those of a closure.
inline fn visit_slot<E>(slot: Int, visit: fn(Int) fails E) fails E { visit(slot) }

// ## One lap

const row_size = back_size

// The columns take turns at this many strides. It has to divide `row_size`, so that all the slots
// of a column have the same one. More would spread no better, and be slower.
const stride_count = 8

// A pass whose stride is n rows takes n laps. Unless it's straight, n is in this range.
const fewest_laps = 2
const most_laps = fewest_laps + stride_count - 1

// How many steps ahead a lap starts to fetch tags.
const prefetch_steps = 32

// How many slots apart a lap's steps are.
type Stride = Int where row_size <= it <= most_laps * row_size

// The lowest slot of a whole lap.
type Origin = Int where 0 <= it < most_laps * row_size

inline fn stride_of(slot: Slot, gait: Gait) -> Stride {
  match gait {
    :in_laps => (slot % stride_count + fewest_laps) * row_size
    :straight => row_size
  }
}

// What's left of a lap.
pub type Lap { pub readonly slot: Slot, pub readonly end: Size, stride: Stride }

pub inline fn Lap.next(edit self) -> Int? {
  claim @end == old @end
  claim if result is some(slot) {
    slot == old @slot and slot < min(@slot, @end) and not @has(slot)
  } else {
    every slot: Int { not @has(slot) }
  }

  claim every slot: Int { (old self).has(slot) == (result == slot or @has(slot)) }

  if @slot >= @end { return none }
  slot = @slot
  @slot += @stride
  slot
}

// A slot that's far enough ahead to start fetching. It may be past the end.
pub inline fn Lap.upcoming(self) -> Int { @slot + prefetch_steps * @stride }

pub spec fn Lap.has(self, slot: Int) -> Bool {
  opaque
  @slot <= slot < @end and slot % @stride == @slot % @stride
}

// ## A whole walk

pub type Walk {
  pub readonly end: Size,
  gait: Gait,
  first: Size,
  lap: Lap,  // The next one.
  origin: Origin,
  pub readonly laps_left: Int,  // This counts each pass as `most_laps`.
} where first < end, lap.end <= end
  claim @origin < @lap.stride and @lap.stride == stride_of(@origin, @gait)

  // A walk begins with the rest of the lap that has its first slot, and ends with that lap's start.
  claim @laps_left <= 0
    or if @laps_left == 1 {
      @origin == @first_origin() and (@lap.slot, @lap.end) == (@origin, @first)
    } else {
      @laps_left == 1 + gap(@origin, @first_origin())
        and @lap.slot == (if @origin == @first_origin() { @first } else { @origin })
        and @lap.end == @end
    }

// Begins a walk over the slots below `end`.
pub inline fn Walk.new(order: Order, end: Size) -> Walk {
  require end > 0
  claim result.end == end and every slot in 0..end { result.has(slot) }

  Order { start, gait } = order
  first = Int(start % u64(end))
  lap = Lap { slot: first, end, stride: stride_of(first, gait) }
  origin = first % lap.stride
  Walk { end, gait, first, lap, origin, laps_left: 1 + most_laps * row_size }
}

// Each slot is in just one of the laps that this returns.
pub inline fn Walk.next_lap(edit self) -> Lap? {
  claim @end == old @end
  claim if result is some(lap) { lap.end <= @end }
  claim if result is none {
    every slot in 0..@end { not @has(slot) }
  }

  claim every slot in 0..@end {
    if result is some(lap) and lap.has(slot) {
      (old self).has(slot) and not @has(slot)
    } else {
      @has(slot) == (old self).has(slot)
    }
  }

  if @laps_left <= 0 { return none }
  lap = @lap
  prove every slot in 0..@end {
    (slot % lap.stride == @origin) == (origin_of(slot, @gait) == @origin)
  }

  prove lap.slot % lap.stride == @origin
  prove every slot in 0..@end { lap.has(slot) == (@laps_left_at(slot) == @laps_left) }

  if @origin + row_size < lap.stride {
    @laps_left -= 1
    @origin += row_size
  } else {
    @laps_left -= most_laps - @origin / row_size
    @origin = (@origin + 1) % row_size
    @lap.stride = stride_of(@origin, @gait)
  }

  @lap.slot = @origin
  if @laps_left == 1 { @lap.end = @first }
  lap
}

// Whether the slot is in a lap that's still to come.
pub spec fn Walk.has(self, slot: Int) -> Bool {
  opaque
  0 <= slot < @end and @laps_left_at(slot) <= @laps_left
}

// What `laps_left` is when the next lap has this slot.
spec fn Walk.laps_left_at(self, slot: Slot) -> Int {
  origin = origin_of(slot, @gait)
  if origin == @first_origin() and slot < @first { 1 } else { 1 + gap(origin, @first_origin()) }
}

spec fn Walk.first_origin(self) -> Int { origin_of(@first, @gait) }

spec fn origin_of(slot: Slot, gait: Gait) -> Int {
  opaque

  claim 0 <= result < stride_of(slot, gait) and result % row_size == slot % row_size

  slot % stride_of(slot, gait)
}

// How far it is round from one lap to another, or back to itself.
spec fn gap(from: Int, to: Int) -> Int {
  ahead = most_laps * (to % row_size - from % row_size) + (to / row_size - from / row_size)
  if ahead > 0 { ahead } else { ahead + most_laps * row_size }
}

// ## Why a table's `slot_sum` follows from its slots

// The wrapped sum of the numbers of the slots that have a key's tag.
pub spec fn slot_sum(tags: [Tag]) -> u32 {
  opaque
  tag = tags.last() else return 0
  last = tags.size - 1
  slot_sum(tags[..last]) +% share_of_sum(last, tag)
}

spec fn share_of_sum(slot: Int, tag: Tag) -> u32 {
  if has_key(tag) { u32.wrap(slot) } else { 0 }
}

pub proof fn sum_of_vacant(tags: [Tag]) {
  require every tag in tags { tag == vacant }
  claim slot_sum(tags) == 0

  if tags.size > 0 { sum_of_vacant(tags[..tags.size - 1]) }
}

// Writing one tag changes just that slot's share of the sum.
pub proof fn sum_after_write(before: [Tag], after: [Tag], slot: Int) {
  require 0 <= slot < before.size, after.size == before.size
  require after == before.with_item_at(slot, after[slot])
  claim slot_sum(after)
    == (slot_sum(before) -% share_of_sum(slot, before[slot])) +% share_of_sum(slot, after[slot])

  last = before.size - 1
  if slot < last { sum_after_write(before[..last], after[..last], slot) }
}
