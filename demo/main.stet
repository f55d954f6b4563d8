// A program that uses the package. Each iceberg links to the one that it broke from, by a checked
// handle. A watch list has the names already, so it needs only one more byte for each.
import iceberg { Handle, Table, TinyRef }

data Berg { square_km: Int, parent: Handle<Berg>? = none }
data Watched { name: Text, tiny_ref: TinyRef }

fn print_watch_list(bergs: Table<Text, Berg>, watch_list: [Watched]) {
  for watched in watch_list {
    berg = bergs.follow(watched.name, watched.tiny_ref) else {
      Console.print("  {watched.name} has melted")
      continue
    }

    Console.print(
      "  {watched.name} covers {berg.square_km} km², and broke from {origin(bergs, berg)}"
    )
  }
}

fn origin(bergs: Table<Text, Berg>, berg: Berg) -> Str {
  parent = berg.parent else return "the ice shelf"
  bergs.key_at(parent) else "a berg that has melted"
}

fn main() {
  var bergs = Table<Text, Berg>.new(100_000, seed: Random.bytes(8).load_le64(0))
  giant = bergs.put("A68", Berg { square_km: 5800 })
  bergs.put("A68b", Berg { square_km: 90, parent: giant })
  watch_list =
    ["A68", "A68b"].filter_map(name => Watched { name, tiny_ref: try bergs.tiny_ref_of(name) })

  while bergs.size < bergs.capacity { bergs.put("fragment {bergs.size}", Berg { square_km: 1 }) }
  Console.print("The table is now full, and the links still hold:")
  print_watch_list(bergs, watch_list)

  bergs.remove("A68")
  bergs.put("A76", Berg { square_km: 4320 })
  Console.print("A68 has made way for A76, and nothing mistakes one for the other:")
  print_watch_list(bergs, watch_list)

  Console.print("Slots in use: {bergs.occupancy}")
}
