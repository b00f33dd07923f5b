// The body of a request for room: the sender's extent count and its unit size, as two varints.
import leb128
import ./layout { Layout }
import ./refusals { BadPacket }

// Replaces `body` with that of a request.
pub fn write(layout: Layout, edit body: List<u8>) {
  body.clear()
  for number in [layout.extent_count, layout.unit_size] { leb128.put(edit body, u64(number)) }
}

// Fails unless the body is that of a request from a sender with this layout.
pub fn read(body: [u8], layout: Layout) fails BadPacket {
  var at = 0
  extent_count = leb128.read(body, edit at) else fail :malformed
  unit_size = leb128.read(body, edit at) else fail :malformed
  if at != body.size { fail :malformed }
  if extent_count != u64(layout.extent_count) or unit_size != u64(layout.unit_size) {
    fail :wrong_layout
  }
}
