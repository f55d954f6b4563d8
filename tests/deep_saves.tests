// A save that succeeds is never refused for the depth of its keys or values.
import bytes { Anywhere, Bytes }
import iceberg { Hashed, Hasher, Table }
import json { Json }
import ./helpers { Folder, reloaded }

data Doc is Bytes { body: json.Tree }

// That many lists, each inside the last.
fn lists(depth: Int) -> json.Tree {
  var tree = json.Tree.list([])
  for _ in 1..depth { tree = :list([tree]) }
  tree
}

test "a table with a JSON tree of 101 levels doesn't save, and one with 100 does" {
  var docs = Table<Text, Doc>.new(50, seed: 1)
  docs.put("plain", Doc { body: json.parse("[1]").tree() })
  docs.put("deep", Doc { body: lists(101) })
  expect docs.save() fails TooDeep {}
  expect docs.has("plain") and docs.get("deep") == Doc { body: lists(101) }

  docs.remove("deep")
  expect reloaded(docs).size == 1

  docs.put("deep", Doc { body: lists(100) })
  loaded = reloaded(docs)
  expect loaded.get("plain") == docs.get("plain") and loaded.get("deep") == docs.get("deep")
}

// Lets any value be a key.
data Keyed<T> { inside: T }
Keyed<T: Bytes<For>> is Bytes

Keyed<T> is Hashed {
  fn hash(self, hasher: Hasher) -> Hasher { hasher }
}

// As a key and as a value, it has to save and load if it can be read back alone, and otherwise fail
// to save.
fn expect_safe_save<T: Owned + Copy + Equal + Bytes<Anywhere>>(item: T) {
  key = Keyed { inside: item }
  var by_value = Table<Int, T>.new(1, seed: 1), by_key = Table<Keyed<T>, Int>.new(1, seed: 2)
  by_value.put(0, item)
  by_key.put(key, 0)

  if reads_back(item) {
    expect reloaded(by_value).get(0) == some(item)
  } else {
    expect by_value.save() fails TooDeep {}
  }

  if reads_back(key) {
    expect reloaded(by_key).has(key)
  } else {
    expect by_key.save() fails TooDeep {}
  }
}

fn reads_back<T: Owned + Bytes<Anywhere>>(item: T) -> Bool {
  var written = List<u8>()
  bytes.encode_deep_to(item, edit written) catch _ { return false }
  bytes.try_decode<T>(written) is not none
}

type Message = empty | attached(Box<Doc>)
Message is Bytes { is_saved = true }

data Thread is Bytes { replies: List<Thread>, doc: Doc? = none }
data Request is Json { body: json.Tree }

// This is written as plain text, and its reader has a limit of its own.
data Formula { depth: Size }

Formula is StandIn {
  fn stand_in(self) -> Text { "(".repeat(@depth) }

  fn from_stand_in(take text: Text) -> Formula? {
    if text.size <= 20 { Formula { depth: text.size } } else { none }
  }
}

fn expect_safe_saves(depth: Size) {
  tree = lists(depth)
  doc = Doc { body: tree }
  var folder = Folder { inside: [] }, thread = Thread { replies: [], doc }
  for _ in 1..depth {
    folder = Folder { inside: [folder] }
    thread = Thread { replies: [thread] }
  }

  expect_safe_save(tree)
  expect_safe_save(doc)
  expect_safe_save((1, [some(doc)]))
  expect_safe_save<Map<Int, List<Doc>>>(Map.of_pairs([(1, [doc])]))
  expect_safe_save(Message.attached(Box.of(doc)))
  expect_safe_save(folder)
  expect_safe_save(thread)
  expect_safe_save(json.AsText(Request { body: tree }))
  expect_safe_save(json.encode_raw(tree))
  expect_safe_save(Formula { depth })
}

type Depth = Size where 1 <= it <= 300

test "a save fails just when a key or a value is too deep to be read back" (depth: Depth) {
  expect_safe_saves(depth)
}

test "that holds on both sides of each reader's limit" {
  expect_safe_saves(each(20, 21, 100, 101, 127, 128, 129))
}
