// The body of a request for room, which is four varints: the sender's extent count and unit size,
// and then the least and the most that it needs. A revision has the same, and changes the need of a
// request that may not have been answered yet, without asking for more. A greeting and a farewell
// have this body too, since whichever packet begins a life has to show its layout.
import leb128
import ./layout { Layout, UnitCount }
import ./refusals { BadPacket }

// The units in the smallest and the largest of the blocks that a sender has found no room for. If
// it asks ahead of need, any room will do.
pub data Need { least: UnitCount = 1, most: UnitCount = 1 } where least <= most

// Replaces `body` with that of a request.
pub fn write(layout: Layout, need: Need, edit body: List<u8>) {
  body.clear()
  numbers: [Int; 4] = [layout.extent_count, layout.unit_size, need.least, need.most]
  for number in numbers { leb128.put(edit body, u64(number)) }
}

// Fails unless the body is that of a request from a sender with this layout.
pub fn read(body: [u8], layout: Layout) -> Need fails BadPacket {
  var at = 0
  extent_count = leb128.read(body, edit at) else fail :malformed
  unit_size = leb128.read(body, edit at) else fail :malformed
  least = read_count(body, edit at) else fail :malformed
  most = read_count(body, edit at) else fail :malformed
  if at != body.size or least > most { fail :malformed }
  if extent_count != u64(layout.extent_count) or unit_size != u64(layout.unit_size) {
    fail :wrong_layout
  }

  Need { least, most }
}

inline fn read_count(body: [u8], edit at: Int) -> UnitCount? {
  UnitCount.of(try leb128.read(body, edit at))
}
