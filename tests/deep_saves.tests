// A save that succeeds is never refused for the depth of its keys or values.
import bytes { Bytes }
import iceberg { Table }
import json
import ./saving { reloaded }

data Doc is Bytes { body: json.Tree }

// That many lists, each inside the last.
fn lists(depth: Int) -> json.Tree {
  var tree = json.Tree.list([])
  for _ in 1..depth { tree = :list([tree]) }
  tree
}

test "a table with a JSON tree of 101 levels doesn't save, and one with 100 does" {
  var docs = Table<Text, Doc>.new(50, seed: 1)
  docs.put("plain", Doc { body: json.parse("[1]").tree() })
  docs.put("deep", Doc { body: lists(101) })
  expect docs.save() fails TooDeep {}
  expect docs.has("plain") and docs.get("deep") == Doc { body: lists(101) }

  docs.remove("deep")
  expect reloaded(docs).size == 1

  docs.put("deep", Doc { body: lists(100) })
  loaded = reloaded(docs)
  expect loaded.get("plain") == docs.get("plain") and loaded.get("deep") == docs.get("deep")
}
