// How keys are hashed. A key only lists its parts, and the Hasher does the mixing, so keys that
// follow a pattern spread as well as random ones.
import siphash
import type_parts { Array }

// A hash of a table's seed and the parts of a key that have been added so far.
pub type Hasher { state: u64 }

// What a table asks of its keys. Equal keys have to add the same parts, and different keys should
// add different ones.
//
//     pub Cell is Hashed {
//       fn hash(self, hasher: Hasher) -> Hasher { hasher.add(@row).add(@column) }
//     }
pub trait Hashed { hash(self, hasher: Hasher) -> Hasher uses nothing }

pub inline fn hash_of<K: Hashed>(key: K, seed: u64) -> u64 {
  Hashed.hash(key, Hasher { state: seed }).state
}

pub fn Hasher.add<T: Hashed>(self, part: T) -> Hasher { Hashed.hash(part, self) }

// Adds a run of bytes, much faster than one at a time. It uses SipHash since a table refuses keys
// that collide too often, and the quicker hashes have collisions that work for every seed.
pub fn Hasher.add_bytes(self, bytes: [u8]) -> Hasher {
  var secret = [u8(0); 16]
  secret.store_le64(0, @state)
  Hasher { state: siphash.siphash13(secret, 0, bytes) }
}

// It takes two rounds. After one, keys that are a fixed step apart can crowd into a few buckets.
inline fn Hasher.add_word(self, word: u64) -> Hasher {
  Hasher { state: fold(fold(@state ^ word, 0xbf58_476d_1ce4_e5b9), 0x94d0_49bb_1331_11eb) }
}

// Multiplies two words, and mixes the halves of their product.
inline fn fold(a: u64, b: u64) -> u64 { a.mul_high(b) ^ (a *% b) }

type Pair<A, B> = (A, B)

pub u8 is Hashed {
  fn hash(self, hasher: Hasher) -> Hasher { hasher.add_word(self) }
}

pub u16 is Hashed {
  fn hash(self, hasher: Hasher) -> Hasher { hasher.add_word(self) }
}

pub u32 is Hashed {
  fn hash(self, hasher: Hasher) -> Hasher { hasher.add_word(self) }
}

pub u64 is Hashed {
  fn hash(self, hasher: Hasher) -> Hasher { hasher.add_word(self) }
}

pub i8 is Hashed {
  fn hash(self, hasher: Hasher) -> Hasher { hasher.add_word(u64.wrap(self)) }
}

pub i16 is Hashed {
  fn hash(self, hasher: Hasher) -> Hasher { hasher.add_word(u64.wrap(self)) }
}

pub i32 is Hashed {
  fn hash(self, hasher: Hasher) -> Hasher { hasher.add_word(u64.wrap(self)) }
}

pub Int is Hashed {
  fn hash(self, hasher: Hasher) -> Hasher { hasher.add_word(u64.wrap(self)) }
}

pub Bool is Hashed {
  fn hash(self, hasher: Hasher) -> Hasher { hasher.add(Int(self)) }
}

pub Char is Hashed {
  fn hash(self, hasher: Hasher) -> Hasher { hasher.add(Int(self)) }
}

pub Text is Hashed {
  fn hash(self, hasher: Hasher) -> Hasher { hasher.add_bytes(self) }
}

pub Str is Hashed {
  fn hash(self, hasher: Hasher) -> Hasher { hasher.add_bytes(self) }
}

pub Pair<A: Hashed, B: Hashed> is Hashed {
  fn hash(self, hasher: Hasher) -> Hasher { hasher.add(self.0).add(self.1) }
}

pub Array<T: Hashed, n> is Hashed {
  fn hash(self, hasher: Hasher) -> Hasher { hasher.add_each(self) }
}

// The size keeps ([1], [2, 3]) apart from ([1, 2], [3]).
pub List<T: Hashed> is Hashed {
  fn hash(self, hasher: Hasher) -> Hasher { hasher.add_word(u64(@size)).add_each(self) }
}

fn Hasher.add_each<T: Hashed>(self, parts: [T]) -> Hasher {
  var hasher = self
  for part in parts { hasher = hasher.add(part) }
  hasher
}
