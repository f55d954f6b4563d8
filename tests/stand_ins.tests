// A stand-in is sure to find a key only if they hash alike.
import iceberg { Hashed, Table }

// `is_key` accepts the key, so only the stand-in's hash decides.
fn finds<S: Hashed, K: Hashed + Equal + Owned>(stand_in: S, take key: K) -> Bool {
  var map = Table<K, ()>.new(50, seed: 1)
  handle = map.put(key, ())
  map.handle_by(stand_in, _ => true) == handle
}

test "a List key is found by a stand-in that's declared as a List, and not by a literal" {
  var map = Table<List<Int>, ()>.new(50, seed: 1)
  handle = map.put([1, 2], ())
  wanted: List<Int> = [1, 2]
  expect map.handle_by(wanted, key => key == wanted) == handle
  expect map.handle_of([1, 2]) == handle and map.handle_by([1, 2], key => key == wanted) is none
}

test "integers, Bools and Chars stand in for each other, by their numbers" {
  expect finds<u8, Int>(200, 200) and finds<u16, Int>(200, 200)
  expect finds<u32, Int>(200, 200) and finds<u64, Int>(200, 200)
  expect finds<i8, Int>(-5, -5) and finds<i16, Int>(-5, -5) and finds<i32, Int>(-5, -5)
  expect finds(false, 0) and finds(true, 1) and finds<Char, Int>('é', 233)
}

test "a Str stands in for a Text, and not for its bytes" (text: Text) {
  expect finds<Str, Text>(text, text)
  expect not finds<Str, List<u8>>("ab", ['a', 'b']) and not finds<Str, [u8; 2]>("ab", ['a', 'b'])
  expect not finds<Str, Char>("a", 'a')
}

test "pairs and arrays stand in for each other, part by part" {
  expect finds((1, 2), [1, 2]) and finds([1, 2, 3], (1, (2, 3)))
  expect finds<(Str, Str), [Text; 2]>(("a", "b"), ["a", "b"])
  expect not finds((2, 1), [1, 2])
}

test "only a List stands in for a List, item by item" {
  expect finds<List<u8>, List<Int>>([1, 2], [1, 2]) and finds<List<Str>, List<Text>>(["a"], ["a"])
  expect not finds<(Int, Int), List<Int>>((1, 2), [1, 2])
  expect not finds<List<Int>, [Int; 2]>([1, 2], [1, 2])
}

test "a handle stands in for itself" {
  var staff = Table<Text, Int>.new(50, seed: 2)
  (ann, bo) = (staff.put("Ann", 51), staff.put("Bo", 29))
  expect finds(ann, ann) and not finds(ann, bo)
}
