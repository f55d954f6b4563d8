// When a table drops a value, and so runs its cleanup.
import iceberg { Table }

port Seats {
  release(number: Int)
}

// This can't be copied or saved, and a test can see when it's dropped.
unique type Hold { number: Int } cleanup Seats.release(number)

test "a value is dropped once, as it's refused, as it's replaced, or with its table" {
  var holds = Table<Int, Hold>.new(1, seed: 1)
  holds.put(1, Hold { number: 10 })
  expect holds.put(2, Hold { number: 20 }) fails :full
  expect Seats.release.calls.map(call => call.args.number) == [20]

  holds.put(1, Hold { number: 30 })
  expect Seats.release.calls.map(call => call.args.number) == [20, 10]

  _ = take holds
  expect Seats.release.calls.map(call => call.args.number) == [20, 10, 30]
}

test "each value is dropped once, as its table is emptied" {
  var holds = Table<Int, Hold>.new(100, seed: 1)
  for number in 0..100 { holds.put(number, Hold { number }) }
  expect Seats.release never called

  holds.clear()
  expect Seats.release.calls.map(call => call.args.number).sorted() == List.filled_by(100, n => n)
  expect holds.size == 0
}
