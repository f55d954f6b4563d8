fn all_differ<K: Hashed>(keys: [K], seed: u64) -> Bool {
  Set.of(keys.map(key => hash_of(key, seeded(seed)))).size == keys.size
}

test "different keys of each kind get different hashes" {
  seed: u64 = each(0, 1, 0xffff_ffff_ffff_ffff)
  expect all_differ([0, 1, -1, Int.min_value(), Int.max_value()], seed)
  expect all_differ<u8>([0, 1, 255], seed) and all_differ<i8>([0, 1, -1], seed)
  expect all_differ<u16>([0, 1, 256], seed) and all_differ<i16>([0, 256, -1], seed)
  expect all_differ<u32>([0, 1, 1 << 16], seed) and all_differ<i32>([0, 1 << 16, -1], seed)
  expect all_differ<u64>([0, 1, 1 << 32], seed)
  expect all_differ([false, true], seed) and all_differ<Char>(['a', 'b', 'é'], seed)
  expect all_differ<Text>(["", "a", "b", "ab", "ba"], seed)
  expect all_differ([[1, 2], [2, 1], [1, 1], [2, 2]], seed)
}

// Whether zero and each of the numbers with one bit set get different hashes, as keys of type K.
fn every_bit_counts<K: Hashed + Owned + Copy>(bits: Size, key_of: fn(u64) -> K) -> Bool {
  all_differ(List.filled_by(bits, bit => key_of(u64(1) << bit)) + [key_of(0)], 1)
}

test "every bit of a number or a Char counts" {
  expect every_bit_counts(8, n => u8(n)) and every_bit_counts(8, n => i8.wrap(n))
  expect every_bit_counts(16, n => u16(n)) and every_bit_counts(16, n => i16.wrap(n))
  expect every_bit_counts(32, n => u32(n)) and every_bit_counts(32, n => i32.wrap(n))
  expect every_bit_counts(64, n => n) and every_bit_counts(64, n => Int.wrap(n))
  expect every_bit_counts(21, n => Char.of(u32(n)) else panic("each power of two is a Char"))
}

test "every item of a list or an array counts" {
  expect all_differ(List.filled_by(300, at => List.filled_by(300, n => n == at)), 1)
  expect all_differ(
    List.filled_by(300, at => {
      var flags = [false; 300]
      flags[at] = true
      flags
    }),
    1,
  )
}

test "it matters where one part ends and the next begins" {
  expect all_differ<(Text, Text)>([("a", "bc"), ("ab", "c"), ("abc", ""), ("", "abc")], 7)
  expect all_differ<(List<Int>, List<Int>)>([([1], [2, 3]), ([1, 2], [3]), ([], [1, 2, 3])], 7)
}

test "every byte of a text counts, and so does its size" {
  var texts = List<Text>()
  for size in 0..150 {
    texts.push("\0".repeat(size))
    for at in 0..size {
      texts.push("\0".repeat(at) + "x" + "\0".repeat(size - at - 1))
    }
  }

  expect all_differ(texts, each(0, 1))
}

test "it matters which order a text's words and blocks are in" {
  size = each(8, 16, 48)
  (x, y, z) = ("x".repeat(size), "y".repeat(size), "z".repeat(size))
  expect all_differ<Text>([x + y + z, x + z + y, y + x + z, y + z + x, z + x + y, z + y + x], 0)
}

test "the seed changes the hash" {
  expect hash_of(5, seeded(1)) != hash_of(5, seeded(2))
  expect hash_of<Text>("five", seeded(1)) != hash_of<Text>("five", seeded(2))
}

fn words_of(hasher: Hasher) -> [u64; 8] {
  Secret { a, b, c, d, e, f, for_size } = hasher.secret
  [a, b, c, d, e, f, for_size, hasher.state]
}

// Flips one bit of one of the words that came from the seed. The first six go with a block's words.
fn with_flipped_bit(hasher: Hasher, word: Int, bit: Int) -> Hasher {
  var words = words_of(hasher)
  words[word] ^= u64(1) << bit
  [a, b, c, d, e, f, for_size, state] = words
  Hasher { state, secret: Secret { a, b, c, d, e, f, for_size } }
}

test "no two secrets are the same, and every bit of the seed changes them all" (seed: u64) {
  var words = Set.of(words_of(seeded(seed)))
  for bit in 0..64 { words.extend(words_of(seeded(seed ^ (u64(1) << bit)))) }
  expect words.size == 8 * 65
}

test "every secret counts, in a text of any size and in one that follows another part" {
  hasher = seeded(1)
  other = with_flipped_bit(hasher, each(0..8), each(0, 31, 32, 63))
  for size in 0..150 {
    text = "\0".repeat(size)
    expect hash_of(text, hasher) != hash_of(text, other)
    expect hash_of((7, text), hasher) != hash_of((7, text), other)
  }
}

test "a text's secrets are passed on to the next text" {
  hasher = seeded(1)
  expect hasher.add("x".repeat(each(0, 20, 100))).secret == hasher.secret
}

// Counts the hashes of 100 texts that differ only in the word that `word` is multiplied by. `word`
// itself is `value` in them all, and the 48 bytes at `start` are the block that has the two.
fn count_hashes(hasher: Hasher, start: Int, word: Int, value: u64) -> Int {
  hashes = List.filled_by(100, n => {
    var bytes = List.filled(start, u8(0))
    for at in 0..6 {
      bytes.put_le64(if at == word { value } else if at == word ^ 1 { u64(n) } else { 0 })
    }

    hasher.add_bytes(bytes).state
  })

  Set.of(hashes).size
}

// This is the attack that works on every seed where a factor has a constant in place of a secret.
test "it takes a word's own secret to cancel the word that it's multiplied by" {
  (hasher, start, word) = (seeded(each(0, 1)), each(0, 48), each(0..6))
  canceling = 0 -% words_of(hasher)[word]
  expect count_hashes(hasher, start, word, canceling) == 1

  expect count_hashes(with_flipped_bit(hasher, word, 0), start, word, canceling) == 100
  expect count_hashes(seeded(2), start, word, canceling) == 100
  expect count_hashes(hasher, start, word, each(0, u64.max_value())) == 100
}

test "no two of a block's words can change places unnoticed" {
  // These are all the blocks that can be made from three different words.
  words = ["x", "y", "z"].map(letter => letter.repeat(8))
  texts = List.filled_by(3.pow(6), n => List.filled_by(6, at => words[n / 3.pow(at) % 3]).join(""))
  expect all_differ(texts, each(0, 1))
}

// The three ways for a key's bytes to reach a Hasher.
type Form = run | words | single_bytes

fn hash_as(form: Form, bytes: [u8], hasher: Hasher) -> u64 {
  match form {
    :run => hasher.add_bytes(bytes).state
    :words => hasher.add_each(bytes.chunks(8).map(word => word.load_le64_padded())).state
    :single_bytes => hasher.add_each(bytes).state
  }
}

// Takes the 1,000 keys that have three columns of this width, each starting with one of ten values.
// Hashes them into 1,024 buckets, and counts the pairs that share one.
fn count_shared(form: Form, width: Size, hasher: Hasher) -> Int {
  var bytes = List.filled(3 * width, u8(0)), counts = [0; 1024], pairs = 0
  for n in 0..1000 {
    for column, digit in [n % 10, n / 10 % 10, n / 100] { bytes[column * width] = u8(digit) }
    edit count = counts[Int(hash_as(form, bytes, hasher) >> 54)]
    pairs += count
    count += 1
  }

  pairs
}

// Random hashes give 488 pairs, give or take 22. A hash that keeps some of the grid's pattern only
// crowds it under a rare seed, so it takes thousands to see that.
test "a grid of keys spreads as random ones do, under each of many seeds" {
  set_time_limit(120s)
  form = each(Form.all)
  width: Size = match form {
    :run => each(1, 2, 8, 16, 24)
    :words => each(1, 8)
    :single_bytes => 1
  }

  for seed in 0..5000 { expect count_shared(form, width, seeded(u64(seed))) < 650 }
}
