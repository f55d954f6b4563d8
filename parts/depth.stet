// Which types can be written more deeply than they can be read. The writers that Stet makes for
// records, variants and collections stop where its readers do. But a reader that was written by
// hand may have a limit of its own, as a json.Tree's has at 100 levels.
import bytes { Anywhere, Bytes }
import format { Laid, Written }

// Whether any part of a T has such a reader.
pub const has_own_reader<T: Bytes<Anywhere>>: Bool = {
  layout = bytes.layout<T, Anywhere>
  is_read_by_hand(layout.root) or layout.types.any(each => declares_reader(each.laid))
}

fn declares_reader(laid: Laid) -> Bool {
  laid is :by_hand | :stand_in(_, _) | :text(_) or laid.parts().any(is_read_by_hand)
}

// This stops at a declared type, since a layout lists all of those.
fn is_read_by_hand(part: Written) -> Bool {
  claim terminates

  // allow(deep-input): It goes only as deep as a type is spelled, and runs at build time.
  part is :by_hand(_) | :json_text(_) | :anything | :unknown or part.parts().any(is_read_by_hand)
}
