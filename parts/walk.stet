// The order in which `each` and `retain` come to a table's slots. A cache may evict entries by
// their place in it, and its next keys go to every bucket, so no choice of places should favor some
// buckets over others.
//
// A walk takes the slots as rows of 16, which is a back bucket or a quarter of a front one. It
// makes a pass for each column, so a long part of it draws on all the buckets. A pass goes over the
// table in laps. Their strides differ, so that the same part of each pass is in different buckets:
//
//     column 0:  rows 0, 2, 4 …   1, 3, 5 …
//     column 1:  rows 0, 3, 6 …   1, 4, 7 …   2, 5, 8 …
//
// The last lap leads back to the first, so a walk can start at any slot.
import ./layout { Slot, back_size }

const row_size = back_size

// A pass has at most this many laps. More would spread no better, and be slower.
const most_laps = 9

// How many slots apart a lap's steps are.
type Stride = Int where row_size <= it <= most_laps * row_size

// The lowest slot of a whole lap.
type Origin = Int where 0 <= it < most_laps * row_size

inline fn stride_of(slot: Slot, is_straight: Bool) -> Stride {
  if is_straight { row_size } else { (slot % 8 + 2) * row_size }
}

// What's left of a lap.
pub type Lap { pub readonly slot: Slot, pub readonly end: Size, stride: Stride }

pub inline fn Lap.next(edit self) -> Int? {
  claim @end == old @end
  claim if result is some(slot) {
    slot == old @slot and slot < min(@slot, @end) and not @has(slot)
  } else {
    every slot: Int { not @has(slot) }
  }

  claim every slot: Int { (old self).has(slot) == (result == slot or @has(slot)) }

  if @slot >= @end { return none }
  slot = @slot
  @slot += @stride
  slot
}

// A slot that's far enough ahead to start fetching. It may be past the end.
pub inline fn Lap.upcoming(self) -> Int { @slot + 32 * @stride }

pub spec fn Lap.has(self, slot: Int) -> Bool {
  opaque
  @slot <= slot < @end and slot % @stride == @slot % @stride
}

// `start` is any number, and chooses the first slot. In a straight walk, each pass is a single lap.
pub data Order { start: u64, is_straight: Bool }

pub type Walk {
  pub readonly end: Size,
  is_straight: Bool,
  first: Size,
  lap: Lap,  // The next one.
  origin: Origin,
  pub readonly laps_left: Int,  // This counts each pass as `most_laps`.
} where first < end, lap.end <= end
  claim @origin < @lap.stride and @lap.stride == stride_of(@origin, @is_straight)

  // A walk begins with the rest of the lap that has its first slot, and ends with that lap's start.
  claim @laps_left <= 0
    or if @laps_left == 1 {
      @origin == @first_origin() and (@lap.slot, @lap.end) == (@origin, @first)
    } else {
      @laps_left == 1 + gap(@origin, @first_origin())
        and @lap.slot == (if @origin == @first_origin() { @first } else { @origin })
        and @lap.end == @end
    }

// Begins a walk over the slots below `end`.
pub inline fn Walk.new(order: Order, end: Size) -> Walk {
  require end > 0
  claim result.end == end and every slot in 0..end { result.has(slot) }

  Order { start, is_straight } = order
  first = Int(start % u64(end))
  lap = Lap { slot: first, end, stride: stride_of(first, is_straight) }
  origin = first % lap.stride
  Walk { end, is_straight, first, lap, origin, laps_left: 1 + most_laps * row_size }
}

// Each slot is in just one of the laps that this returns.
pub inline fn Walk.next_lap(edit self) -> Lap? {
  claim @end == old @end
  claim if result is some(lap) { lap.end <= @end }
  claim if result is none {
    every slot in 0..@end { not @has(slot) }
  }

  claim every slot in 0..@end {
    if result is some(lap) and lap.has(slot) {
      (old self).has(slot) and not @has(slot)
    } else {
      @has(slot) == (old self).has(slot)
    }
  }

  if @laps_left <= 0 { return none }
  lap = @lap
  prove every slot in 0..@end {
    (slot % lap.stride == @origin) == (origin_of(slot, @is_straight) == @origin)
  }

  prove lap.slot % lap.stride == @origin
  prove every slot in 0..@end { lap.has(slot) == (@laps_left_at(slot) == @laps_left) }

  if @origin + row_size < lap.stride {
    @laps_left -= 1
    @origin += row_size
  } else {
    @laps_left -= most_laps - @origin / row_size
    @origin = (@origin + 1) % row_size
    @lap.stride = stride_of(@origin, @is_straight)
  }

  @lap.slot = @origin
  if @laps_left == 1 { @lap.end = @first }
  lap
}

// Whether the slot is in a lap that's still to come.
pub spec fn Walk.has(self, slot: Int) -> Bool {
  opaque
  0 <= slot < @end and @laps_left_at(slot) <= @laps_left
}

// What `laps_left` is when the next lap has this slot.
spec fn Walk.laps_left_at(self, slot: Slot) -> Int {
  origin = origin_of(slot, @is_straight)
  if origin == @first_origin() and slot < @first { 1 } else { 1 + gap(origin, @first_origin()) }
}

spec fn Walk.first_origin(self) -> Int { origin_of(@first, @is_straight) }

spec fn origin_of(slot: Slot, is_straight: Bool) -> Int {
  opaque

  claim 0 <= result < stride_of(slot, is_straight) and result % row_size == slot % row_size

  slot % stride_of(slot, is_straight)
}

// How far it is round from one lap to another, or back to itself.
spec fn gap(from: Int, to: Int) -> Int {
  ahead = most_laps * (to % row_size - from % row_size) + (to / row_size - from / row_size)
  if ahead > 0 { ahead } else { ahead + most_laps * row_size }
}
