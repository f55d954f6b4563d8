// The outside of a save, which says whether it's whole, and how large a table it holds:
//
//     | "iceberg\n" | size of the body | capacity | version | body | CRC-64 of all before it |
//
// Each number is eight bytes, lowest first. A later version may change only the body, since a save
// has to be found damaged or too large even by a package that doesn't know its version.
import crc

const magic: u64 = 0x0a67_7265_6265_6369
const version: u64 = 1
const head_size = 32
const checksum_size = 8

// Why a table wasn't loaded. It's the first of these that applies.
pub type LoadRefusal = damaged | too_large | does_not_fit

pub LoadRefusal is Shown {
  fn text(self) -> Text {
    match self {
      :damaged => "the save is damaged, or isn't a table's"
      :too_large => "the saved table's capacity is over the limit"
      :does_not_fit => "the save doesn't fit this version of the package, or these keys and values"
    }
  }
}

pub data Contents { capacity: Size, body: [u8] }

pub fn wrap(capacity: Size, body: [u8]) -> List<u8> {
  var saved = List<u8>()
  saved.reserve_exact(head_size + body.size + checksum_size)
  saved.put_le64(magic)
  saved.put_le64(u64(body.size))
  saved.put_le64(u64(capacity))
  saved.put_le64(version)
  saved.extend(body)
  saved.put_le64(crc.crc64(0, saved))
  saved
}

pub fn open(saved: [u8], max_capacity: Int) -> Contents fails LoadRefusal {
  end = saved.size - checksum_size
  if end < head_size or saved.load_le64(0) != magic { fail :damaged }
  if saved.load_le64(8) != end - head_size { fail :damaged }
  if saved.load_le64(end) != crc.crc64(0, saved[..end]) { fail :damaged }

  capacity = Size.of(saved.load_le64(16)) else fail :too_large
  if capacity > max_capacity { fail :too_large }
  if saved.load_le64(24) != version { fail :does_not_fit }
  Contents { capacity, body: saved[head_size..end] }
}
