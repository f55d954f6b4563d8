// How a key's or a value's type may change between a save and a load. A record is sure to be
// upgraded only if the key's or value's own type is marked as saved.
import bytes { Anywhere, Bytes }
import iceberg { Hashed, Hasher, Table }
import ./helpers { reloaded }

// ## Values

// A price was in dollars, and its second version is in cents. Either may be marked as saved.
data Dollars is Bytes { price: u32 }
data Cents { price: Int }

Cents is Bytes {
  version = 2
  fn upgrade(take old: Dollars) -> Cents { Cents { price: Int(old.price) * 100 } }
}

data MarkedDollars { price: u32 }
MarkedDollars is Bytes { is_saved = true }

data MarkedCents { cents: Int }

MarkedCents is Bytes {
  is_saved = true
  version = 2
  fn upgrade(take old: Dollars) -> MarkedCents { MarkedCents { cents: Int(old.price) * 100 } }
}

fn saved_tea<V: Owned + Bytes<Anywhere>>(take value: V) -> List<u8> {
  var prices = Table<Text, V>.new(50, seed: 1)
  prices.put("tea", value)
  prices.save()
}

test "a marked value is upgraded just once, whether or not its first version was marked" {
  saved = each(saved_tea(MarkedDollars { price: 3 }), saved_tea(Dollars { price: 3 }))
  upgraded = Table<Text, MarkedCents>.load(saved, 50)
  expect upgraded.get("tea")?.cents == 300 and reloaded(upgraded).get("tea")?.cents == 300
}

data OldMenu { prices: List<Dollars> }
OldMenu is Bytes { is_saved = true }

data Menu { prices: List<Cents> }
Menu is Bytes { is_saved = true }

test "a marked value upgrades the records inside it" {
  upgraded = Table<Text, Menu>.load(saved_tea(OldMenu { prices: [Dollars { price: 3 }] }), 50)
  expected = Menu { prices: [Cents { price: 300 }] }
  expect upgraded.get("tea") == expected and reloaded(upgraded).get("tea") == expected
}

test "an unmarked value isn't upgraded, though a marked type holds that record too" {
  expect Table<Text, Cents>.load(saved_tea(Dollars { price: 3 }), 50).get("tea")?.price == 3
}

test "what an unmarked value saved counts as its first version, once it's marked" {
  loaded = Table<Text, MarkedCents>.load(saved_tea(Cents { price: 300 }), 50)
  expect loaded.get("tea")?.cents == 30_000
}

type Usd = Decimal(2)

test "a save doesn't record its types, so an Int of 3 loads as a Decimal of 0.03" {
  prices = Table<Text, Usd>.load(saved_tea(3), 50)
  expect "{try prices.get("tea")}" == "0.03"
}

// ## Keys

data OldSeat { number: u32 }
OldSeat is Bytes { is_saved = true }

OldSeat is Hashed {
  fn hash(self, hasher: Hasher) -> Hasher { hasher.add(@number) }
}

// This counts from 1, and hashes as it did when it counted from 0.
data Seat { number: Size }

Seat is Bytes {
  is_saved = true
  version = 2
  fn upgrade(take old: OldSeat) -> Seat { Seat { number: Int(old.number) + 1 } }
}

Seat is Hashed {
  fn hash(self, hasher: Hasher) -> Hasher { hasher.add(@number - 1) }
}

test "a marked key is upgraded" {
  var seats = Table<OldSeat, ()>.new(1000, seed: 1)
  handle = seats.put(OldSeat { number: 0 }, ())
  upgraded = Table<Seat, ()>.load(seats.save(), 1000)
  expect reloaded(upgraded).handle_of(Seat { number: 1 }) == handle
}

data Row is Bytes { row: Int }

Row is Hashed {
  fn hash(self, hasher: Hasher) -> Hasher { hasher.add(@row) }
}

data Cell is Bytes { row: Int, column: Int = 0 }

Cell is Hashed {
  fn hash(self, hasher: Hasher) -> Hasher {
    before = hasher.add(@row)
    if @column == 0 { before } else { before.add(@column) }
  }
}

data RehashedCell is Bytes { row: Int, column: Int = 0 }

RehashedCell is Hashed {
  fn hash(self, hasher: Hasher) -> Hasher { hasher.add(@row).add(@column) }
}

test "a key can gain a field, if its hash leaves out the default" {
  var rows = Table<Row, Int>.new(1000, seed: 1)
  handles = List.filled_by(100, row => rows.put(Row { row }, row))
  expect Table<RehashedCell, Int>.load(rows.save(), 1000) fails :does_not_fit

  cells = Table<Cell, Int>.load(rows.save(), 1000)
  expect cells.size == 100
  for row, handle in handles {
    expect cells.at(handle) == row and cells.handle_of(Cell { row }) == handle
    expect cells.follow(Cell { row }, try rows.tiny_ref_of(Row { row })) == row
  }
}
