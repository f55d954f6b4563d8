// Where a table's buckets are, and which of them a key may use. Slots are numbered in one run:
//
//     | front buckets | first half of the back buckets | second half | overflow |
//
// A key has one back bucket in each half. So the two are never the same, and with ties going to the
// first half, they fill more evenly than two free choices would (Vöcking's "always go left").
//
// Old saves have to go on getting the layouts and routes that they were made with.
import splitmix

pub const front_size = 64
pub const back_size = 16
pub const overflow_size = 64
pub const route_size = front_size + 2 * back_size + overflow_size

// This gives the back an eighth as many slots as the front.
const front_buckets_per_back_pair = 4

pub type Level = front | back | overflow

// How tightly a table is packed at its capacity. An entry in the back stays there when its front
// bucket gets room, so a table whose entries come and go needs more slack than one that's filled
// once. bench/turnover.stet tries both figures.
pub table Packing | keys_per_front_bucket: Int {
  turnover        | 60
  fill_once       | 68
}

type BucketCount = Int where 1 <= it <= 1 << 51

pub type Layout { front_buckets: BucketCount, back_pairs: BucketCount }
  claim @back_pairs <= @front_buckets

// A slot's number. It isn't a Size, since a layout has more slots than its capacity.
pub type Slot = Int where 0 <= it < 1 << 58

// Where in its front bucket a key looks for a vacant slot first. Most keys end up there or just
// after it, so a search can start to fetch that entry while it waits for the bucket's tags.
pub type Home = Int where 0 <= it < front_size

// A home is even, since two small entries share a cache line. Its bits aren't used by the tag.
pub inline fn home_of(hash: u64) -> Home { Int((hash >> 16) & 62) }

// The first slot of each bucket that a key may use, in the order that they're searched.
pub data Route { front: Slot, first_back: Slot, second_back: Slot, overflow: Slot }

pub fn Route.has(self, slot: Int) -> Bool {
  @has_in_front(slot)
    or @has_in_first_back(slot)
    or @has_in_second_back(slot)
    or @has_in_overflow(slot)
}

pub fn Route.has_in_front(self, slot: Int) -> Bool { @front <= slot < @front + front_size }

pub fn Route.has_in_first_back(self, slot: Int) -> Bool {
  @first_back <= slot < @first_back + back_size
}

pub fn Route.has_in_second_back(self, slot: Int) -> Bool {
  @second_back <= slot < @second_back + back_size
}

pub fn Route.has_in_overflow(self, slot: Int) -> Bool {
  @overflow <= slot < @overflow + overflow_size
}

pub fn Layout.new(capacity: Size, packing: Packing) -> Layout {
  // There's a slot for every entry without the overflow area, and the back has its share of them.
  claim result.overflow_start() >= capacity
    and 8 * result.slots_in(:back) >= result.slots_in(:front)

  // A full table is as dense as the README says, apart from the slots that even an empty one has.
  spec percent_used = match packing {
    :turnover => 83
    :fill_once => 94
  }

  claim (result.slot_count() - 160) * percent_used <= 100 * capacity

  front_buckets = max(1, capacity.ceil_div(packing.keys_per_front_bucket))
  Layout { front_buckets, back_pairs: front_buckets.ceil_div(front_buckets_per_back_pair) }
}

pub fn Layout.slots_in(self, level: Level) -> Int {
  match level {
    :front => @front_buckets * front_size
    :back => @back_pairs * 2 * back_size
    :overflow => overflow_size
  }
}

pub fn Layout.slot_count(self) -> Int { @overflow_start() + overflow_size }

pub fn Layout.level_of(self, slot: Int) -> Level {
  if slot < @back_start() { :front } else if slot < @overflow_start() { :back } else { :overflow }
}

pub inline fn Layout.route(self, hash: u64) -> Route {
  claim every slot: Int {
    if result.has_in_front(slot) { @level_of(slot) == :front }
  }

  claim every slot: Int {
    if result.has_in_first_back(slot) or result.has_in_second_back(slot) {
      @level_of(slot) == :back
    }
  }

  claim @level_of(result.overflow) == :overflow and result.overflow + overflow_size == @slot_count()
  claim result.first_back + back_size <= result.second_back
  claim result.second_back + back_size <= result.overflow

  // The hash is mixed again so that the keys of one front bucket spill all over the back.
  back_hash = hash *% splitmix.increment
  first = pick(back_hash, @back_pairs)
  second = pick(back_hash.rotate_left(32), @back_pairs)

  Route {
    front: @front_of(hash),
    first_back: @back_start() + first * back_size,
    second_back: @second_back_start() + second * back_size,
    overflow: @overflow_start(),
  }
}

// The start of a route, for a search that may not need the rest.
pub inline fn Layout.front_of(self, hash: u64) -> Slot { pick(hash, @front_buckets) * front_size }

pub fn Layout.back_start(self) -> Int { @slots_in(:front) }
pub fn Layout.second_back_start(self) -> Int { @back_start() + @back_pairs * back_size }
pub fn Layout.overflow_start(self) -> Int { @back_start() + @slots_in(:back) }

// Chooses one of `count` buckets by a hash's high bits. It needs no division and no power of two.
fn pick(hash: u64, count: BucketCount) -> Int {
  claim 0 <= result < count

  Int(hash.mul_high(u64(count)))
}
