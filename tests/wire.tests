// The format as a forger would write it, from the comments in packets.stet and ranges.stet.
import leb128

pub type Kind =
  | sender_receipt
  | block
  | request
  | given_up
  | relay_receipt
  | granted
  | freed
  | recalled

// `numbers` has the rest of the header, and any varints that the body starts with.
pub fn packet(kind: Kind, numbers: [Int], payload: [u8] = []) -> List<u8> {
  var bytes: List<u8> = [u8(Int(kind))]
  for number in numbers { leb128.put(edit bytes, u64(number)) }
  bytes.extend(payload)
  bytes
}

// Returns an honest packet's number, or none if it's only a receipt.
pub fn number_of(bytes: [u8]) -> Int? {
  var at = 1
  for _ in 0..3 { _ = leb128.read(bytes, edit at) }
  Int(try leb128.read(bytes, edit at))
}
