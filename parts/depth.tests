import json
import ./slots { Handle }

data Person is Bytes { name: Text, boss: Handle<Person>?, scores: Map<Text, F64> }
data Folder is Bytes { inside: List<Folder> }
data Doc is Bytes { body: json.Tree }
data Shelf is Bytes { docs: List<Doc?> }

test "only a type with a reader of its own somewhere inside has to be read back" {
  expect not has_own_reader<Int> and not has_own_reader<Text>
  expect not has_own_reader<Person> and not has_own_reader<Folder>
  expect has_own_reader<json.Tree> and has_own_reader<Shelf>
}
