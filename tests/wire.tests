// The format as a forger would write it, from the comments in packets.stet and ranges.stet.
import leb128

pub type Kind =
  | sender_receipt
  | block
  | request
  | given_up
  | relay_receipt
  | granted
  | freed
  | recalled
  | given_up_full
  | revision
  | greeting
  | farewell

pub fn kind_of(bytes: [u8]) -> Kind { Kind.all[bytes[0] % 16] }

// Returns the lives in an honest packet: its sender's, and the relay's if it names one.
pub fn lives_in(bytes: [u8]) -> (u32, u32?) {
  if bytes[0] < 16 { return (0, 0) }
  var at = 1
  numbers = List.filled_by(3, _ => leb128.read(bytes, edit at) else panic("the header is whole"))
  (u32(numbers[1]), if bytes[0] < 32 { none } else { u32(numbers[2]) })
}

// `numbers` has the sender's id, the receipt's two numbers, the packet's own if it has one, and any
// varints that the body starts with. `lives` has none, or the sender's, or that and the relay's.
pub fn packet(kind: Kind, numbers: [Int], payload: [u8] = [], lives: [Int] = []) -> List<u8> {
  var bytes: List<u8> = [u8(Int(kind) + 16 * lives.size)]
  for number in numbers[..1] + lives + numbers[1..] { leb128.put(edit bytes, u64(number)) }
  bytes.extend(payload)
  bytes
}

// Returns an honest packet's number, or none if it's only a receipt.
pub fn number_of(bytes: [u8]) -> Int? {
  var at = 1
  for _ in 0..3 + bytes[0] / 16 { _ = leb128.read(bytes, edit at) }
  Int(try leb128.read(bytes, edit at))
}

// Returns the units that a notice names.
pub fn units_in(bytes: [u8]) -> List<Int> {
  var at = 1, end = 0, units = List<Int>()
  for _ in 0..4 + bytes[0] / 16 { _ = leb128.read(bytes, edit at) }
  while leb128.read(bytes, edit at) is some(gap) and leb128.read(bytes, edit at) is some(length) {
    end += Int(gap + length)
    for unit in end - Int(length)..end { units.push(unit) }
  }

  units
}

// Returns the numbers of a notice that names these units, which are in order, one at a time.
pub fn ranges_of(units: [Int]) -> List<Int> {
  var end = 0, numbers = List<Int>()
  for unit in units { numbers.extend([unit - replace(edit end, unit + 1), 1]) }
  numbers
}
