// A record in a save is sure to be upgraded only if the key's or value's own type is marked as
// saved.
import bytes { Anywhere, Bytes }
import iceberg { Hashed, Hasher, Table }
import ./helpers { reloaded }

data PriceV1 { dollars: u32 }
PriceV1 is Bytes { is_saved = true }

data Price { cents: Int }

Price is Bytes {
  is_saved = true
  version = 2
  fn upgrade(take old: PriceV1) -> Price { Price { cents: Int(old.dollars) * 100 } }
}

test "a value's older version is upgraded as it's loaded" {
  var prices = Table<Text, PriceV1>.new(1, seed: 1)
  prices.put("tea", PriceV1 { dollars: 3 })
  upgraded = Table<Text, Price>.load(prices.save(), 1)
  expect upgraded.get("tea")?.cents == 300 and reloaded(upgraded).get("tea")?.cents == 300
}

fn saved_tea<V: Owned + Bytes<Anywhere>>(take value: V) -> List<u8> {
  var prices = Table<Text, V>.new(50, seed: 1)
  prices.put("tea", value)
  prices.save()
}

data Dollars is Bytes { price: u32 }
data MarkedCents { price: Int }

MarkedCents is Bytes {
  is_saved = true
  version = 2
  fn upgrade(take old: Dollars) -> MarkedCents { MarkedCents { price: Int(old.price) * 100 } }
}

test "a value that's first marked in its second version is upgraded, and only once" {
  upgraded = Table<Text, MarkedCents>.load(saved_tea(Dollars { price: 3 }), 50)
  expect upgraded.get("tea")?.price == 300 and reloaded(upgraded).get("tea")?.price == 300
}

data Cents { price: Int }

Cents is Bytes {
  version = 2
  fn upgrade(take old: Dollars) -> Cents { Cents { price: Int(old.price) * 100 } }
}

data OldMenu { prices: List<Dollars> }
OldMenu is Bytes { is_saved = true }

data Menu { prices: List<Cents> }
Menu is Bytes { is_saved = true }

test "a marked value upgrades the records inside it" {
  upgraded = Table<Text, Menu>.load(saved_tea(OldMenu { prices: [Dollars { price: 3 }] }), 50)
  expected = Menu { prices: [Cents { price: 300 }] }
  expect upgraded.get("tea") == expected and reloaded(upgraded).get("tea") == expected
}

test "an unmarked value isn't upgraded, though a marked type holds that record too" {
  expect Table<Text, Cents>.load(saved_tea(Dollars { price: 3 }), 50).get("tea")?.price == 3
}

test "what an unmarked value saved counts as its first version, once it's marked" {
  loaded = Table<Text, MarkedCents>.load(saved_tea(Cents { price: 300 }), 50)
  expect loaded.get("tea")?.price == 30_000
}

data OldSeat { number: u32 }
OldSeat is Bytes { is_saved = true }

OldSeat is Hashed {
  fn hash(self, hasher: Hasher) -> Hasher { hasher.add(@number) }
}

// This counts from 1, and hashes as it did when it counted from 0.
data Seat { number: Size }

Seat is Bytes {
  is_saved = true
  version = 2
  fn upgrade(take old: OldSeat) -> Seat { Seat { number: Int(old.number) + 1 } }
}

Seat is Hashed {
  fn hash(self, hasher: Hasher) -> Hasher { hasher.add(@number - 1) }
}

test "a marked key is upgraded" {
  var seats = Table<OldSeat, ()>.new(1000, seed: 1)
  handle = seats.put(OldSeat { number: 0 }, ())
  upgraded = Table<Seat, ()>.load(seats.save(), 1000)
  expect reloaded(upgraded).handle_of(Seat { number: 1 }) == handle
}
