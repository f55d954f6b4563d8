// The outside of a save, which says whether it's whole, and how large a table it holds:
//
//     | "iceberg\n" | size of the body | capacity | version | body | CRC-64 of all before it |
//
// Each number is eight bytes, lowest first. A later version may change only the body, since a save
// has to be found damaged or too large even by a package that doesn't know its version.
import crc

const magic: u64 = 0x0a67_7265_6265_6369
const version: u64 = 1
const head_size = 32
const checksum_size = 8

// Why a table wasn't loaded. It's the first of these that applies.
pub type LoadRefusal = damaged | too_large | does_not_fit

pub LoadRefusal is Shown {
  fn text(self) -> Text {
    match self {
      :damaged => "the save is damaged, or isn't a table's"
      :too_large => "the saved table's capacity is over the limit"
      :does_not_fit => "the save doesn't fit this version of the package, or these keys and values"
    }
  }
}

pub data Contents { capacity: Size, body: [u8] }

pub fn wrap(capacity: Size, body: [u8]) -> List<u8> {
  claim holds(result, capacity, body)

  var saved = List<u8>()
  saved.reserve_exact(head_size + body.size + checksum_size)
  saved.put_le64(magic)
  saved.put_le64(u64(body.size))
  saved.put_le64(u64(capacity))
  saved.put_le64(version)
  saved.extend(body)
  saved.put_le64(crc.crc64(0, saved))
  saved
}

pub fn open(saved: [u8], max_capacity: Size) -> Contents fails LoadRefusal {
  claim never panics
  claim (fails :damaged) == not is_whole(saved)
  claim (fails :too_large) == (is_whole(saved) and capacity_in(saved) > max_capacity)
  claim if succeeds {
    result.capacity <= max_capacity and holds(saved, result.capacity, result.body)
  }

  claim if fails :does_not_fit { saved.le64(24) != version }

  end = saved.size - checksum_size
  if end < head_size or saved.load_le64(0) != magic { fail :damaged }
  if saved.load_le64(8) != end - head_size { fail :damaged }
  if saved.load_le64(end) != crc.crc64(0, saved[..end]) { fail :damaged }

  capacity = saved.load_le64(16)
  if capacity > max_capacity { fail :too_large }
  if saved.load_le64(24) != version { fail :does_not_fit }
  Contents { capacity: Int(capacity), body: saved[head_size..end] }
}

pub spec fn is_whole(saved: [u8]) -> Bool {
  end = saved.size - checksum_size
  end >= head_size
    and saved.le64(0) == magic
    and (saved.le64(8) is some(size) and size == end - head_size)
    and saved.le64(end) == crc.crc64_of(0, saved[..end])
}

pub spec fn capacity_in(saved: [u8]) -> Int { Int(saved.le64(16) else 0) }

pub spec fn body_in(saved: [u8]) -> [u8] {
  saved.slice(head_size, saved.size - checksum_size) else []
}

pub spec fn holds(saved: [u8], capacity: Int, body: [u8]) -> Bool {
  is_whole(saved)
    and capacity_in(saved) == capacity
    and saved.le64(24) == version
    and body_in(saved) == body
}

// A save is damaged if any one of its bytes is changed.
pub proof fn change_is_caught(saved: [u8], at: Int, byte: u8) {
  require is_whole(saved), 0 <= at < saved.size, byte != saved[at]
  claim not is_whole(saved.with_item_at(at, byte))

  end = saved.size - checksum_size
  if at < end { crc.crc64_shows_change(0, saved[..end], at, byte) }
}

// No save is the start of another, so one is damaged if it's cut short or has more after its end.
pub proof fn wrong_size_is_caught(saved: [u8], size: Int) {
  require 0 <= size < saved.size
  claim not (is_whole(saved) and is_whole(saved[..size]))
}
