// The bytes of the saved state: a header, the outbox, and a checksum of both.
import bytes
import xxh
import ./outbox { Outbox }

const header = "outbox state 1\n"
const checksum_size = 8

pub fn encode(outbox: Outbox) -> List<u8> {
  claim decode(result) == outbox

  var saved = copy header.bytes
  bytes.encode_to(outbox, edit saved)
  saved.put_le64(xxh.xxh64(saved))
  saved
}

// Returns none if the bytes are damaged.
pub fn decode(saved: [u8]) -> Outbox? {
  // The first release saved just the outbox. A damaged header doesn't read as one of those.
  if not saved.starts_with(header) { return bytes.try_decode<Outbox>(saved) }

  end = saved.size - checksum_size
  if end < header.size or saved.le64(end) != xxh.xxh64(saved[..end]) { return none }
  bytes.try_decode<Outbox>(saved[header.size..end])
}
