// How keys are hashed. A key only lists its parts, and the Hasher does the mixing, so keys that
// follow a pattern spread as well as random ones.
//
// A save keeps each key in its slot, so a change to any hash here would stop old saves from
// loading.
import splitmix
import type_parts { Array }

// A hash of a table's seed and the parts of a key that have been added so far.
pub type Hasher { state: u64, secret: Secret }

// Random words that come from the seed, and make it hard to choose bytes that collide.
type Secret { a: Salt, b: Salt, c: Salt, d: Salt, e: Salt, f: Salt, for_size: Salt }

// This is added to a factor. Keys are often padded with zeros, and a factor of zero would wipe out
// the word that it's multiplied by.
type Salt = u64 where it > 0

// Returns a Hasher that no part has been added to.
pub fn seeded(seed: u64) -> Hasher {
  var state = seed
  var words: [Salt; 8] = [1; 8]
  for edit word in words { word = max(splitmix.next(edit state), 1) }
  [start, a, b, c, d, e, f, for_size] = words
  Hasher { state: start, secret: Secret { a, b, c, d, e, f, for_size } }
}

// What a table asks of its keys. Equal keys have to add the same parts, and different keys should
// add different ones. A key that has been saved has to go on adding the parts that it did then.
//
//     pub Cell is Hashed {
//       fn hash(self, hasher: Hasher) -> Hasher { hasher.add(@row).add(@column) }
//     }
pub trait Hashed { hash(self, hasher: Hasher) -> Hasher uses nothing }

pub inline fn hash_of<K: Hashed>(key: K, hasher: Hasher) -> u64 { Hashed.hash(key, hasher).state }

pub fn Hasher.add<T: Hashed>(self, part: T) -> Hasher { Hashed.hash(part, self) }

const block_size = 48

// Adds a run of bytes, much faster than one at a time.
pub inline fn Hasher.add_bytes(self, bytes: [u8]) -> Hasher {
  state = if 8 <= bytes.size <= block_size {
    @secret.mix_block(@state, bytes, bytes.size)
  } else {
    @secret.mix_short_or_long(@state, bytes)
  }

  Hasher { ..self, state }
}

fn Secret.mix_short_or_long(self, start: u64, bytes: [u8]) -> u64 {
  require bytes.size < 8 or bytes.size > block_size

  if bytes.size < 8 {
    return @mix(start, [bytes.load_le64_padded(), 0, 0, 0, 0, 0], bytes.size)
  }

  // The last block overlaps the one before it, unless the size is a whole number of blocks.
  last = bytes.size - block_size
  var state = start
  for at in 0..last by block_size {
    state = @mix_block(state, bytes[at..at + block_size], bytes.size)
  }

  @mix_block(state, bytes[last..], bytes.size)
}

// Reads a block as six words that overlap enough to fit it, so that nothing branches on its size.
inline fn Secret.mix_block(self, state: u64, block: [u8], size: Size) -> u64 {
  require 8 <= block.size <= block_size

  last = block.size - 8
  step = (last + 3) / 5
  words = [
    block.load_le64(0),
    block.load_le64(step),
    block.load_le64(2 * step),
    block.load_le64(last - 2 * step),
    block.load_le64(last - step),
    block.load_le64(last),
  ]

  @mix(state, words, size)
}

// This is UMAC's universal hash, NH, which adds up the products of pairs of words. A table refuses
// keys that collide too often, so every factor has its own secret. The quick hashes that use
// constants there have collisions that work for every seed.
inline fn Secret.mix(self, state: u64, words: [u64; 6], size: Size) -> u64 {
  (a, b) = (words[0] +% @a, words[1] +% @b)
  (c, d) = (words[2] +% @c, words[3] +% @d)
  (e, f) = (words[4] +% @e, words[5] +% @f)
  low = a *% b +% c *% d +% e *% f
  high = a.mul_high(b) +% c.mul_high(d) +% e.mul_high(f)
  scramble(state +% low, @for_size +% u64(size) +% high)
}

inline fn Hasher.add_word(self, word: u64) -> Hasher {
  Hasher { ..self, state: scramble(@state ^ word, 0xbf58_476d_1ce4_e5b9) }
}

// It takes two rounds. After one, keys that are a fixed step apart can crowd into a few buckets.
inline fn scramble(a: u64, b: u64) -> u64 { fold(fold(a, b), 0x94d0_49bb_1331_11eb) }

// Multiplies two words, and mixes the halves of their product.
inline fn fold(a: u64, b: u64) -> u64 { a.mul_high(b) ^ (a *% b) }

type Pair<A, B> = (A, B)

pub u8 is Hashed {
  fn hash(self, hasher: Hasher) -> Hasher { hasher.add_word(self) }
}

pub u16 is Hashed {
  fn hash(self, hasher: Hasher) -> Hasher { hasher.add_word(self) }
}

pub u32 is Hashed {
  fn hash(self, hasher: Hasher) -> Hasher { hasher.add_word(self) }
}

pub u64 is Hashed {
  fn hash(self, hasher: Hasher) -> Hasher { hasher.add_word(self) }
}

pub i8 is Hashed {
  fn hash(self, hasher: Hasher) -> Hasher { hasher.add_word(u64.wrap(self)) }
}

pub i16 is Hashed {
  fn hash(self, hasher: Hasher) -> Hasher { hasher.add_word(u64.wrap(self)) }
}

pub i32 is Hashed {
  fn hash(self, hasher: Hasher) -> Hasher { hasher.add_word(u64.wrap(self)) }
}

pub Int is Hashed {
  fn hash(self, hasher: Hasher) -> Hasher { hasher.add_word(u64.wrap(self)) }
}

pub Bool is Hashed {
  fn hash(self, hasher: Hasher) -> Hasher { hasher.add(Int(self)) }
}

pub Char is Hashed {
  fn hash(self, hasher: Hasher) -> Hasher { hasher.add(Int(self)) }
}

pub Text is Hashed {
  inline fn hash(self, hasher: Hasher) -> Hasher { hasher.add_bytes(self) }
}

pub Str is Hashed {
  inline fn hash(self, hasher: Hasher) -> Hasher { hasher.add_bytes(self) }
}

pub Pair<A: Hashed, B: Hashed> is Hashed {
  fn hash(self, hasher: Hasher) -> Hasher { hasher.add(self.0).add(self.1) }
}

pub Array<T: Hashed, n> is Hashed {
  fn hash(self, hasher: Hasher) -> Hasher { hasher.add_each(self) }
}

// The size keeps ([1], [2, 3]) apart from ([1, 2], [3]).
pub List<T: Hashed> is Hashed {
  fn hash(self, hasher: Hasher) -> Hasher { hasher.add_word(u64(@size)).add_each(self) }
}

fn Hasher.add_each<T: Hashed>(self, parts: [T]) -> Hasher {
  var hasher = self
  for part in parts { hasher = hasher.add(part) }
  hasher
}
