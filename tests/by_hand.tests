// For tests that carry packets themselves, between a plain Relay and Sender with no model.
import extents { Block, Relay, Sender }

// No time is earlier than `distant_past`, so an extent that's granted then is idle at once.
pub const start = MonotonicTime.distant_past() + 24h

// Has an admitted sender ask for room at the start, and carries the request and its grant.
pub fn get_room(edit relay: Relay, edit sender: Sender) {
  var packet = List<u8>()
  sender.ask_for_room()
  expect sender.next_packet(start, edit packet) and relay.receive(packet, start) is none
  id = extents.sender_of(packet)
  expect relay.next_packet(start, edit packet) == id
  sender.receive(packet, start)
}

// Has an admitted sender get room in a new relay, and place a block at the start of the region.
pub fn first_block(edit relay: Relay, edit sender: Sender, bytes: [u8]) -> Block {
  var packet = List<u8>()
  get_room(edit relay, edit sender)
  expect sender.place(bytes) == 0 and sender.next_packet(start, edit packet)
  relay.receive(packet, start) else panic("the packet has a block")
}

// Carries all of a sender's packets to the relay, and returns the blocks that they bring.
pub fn upload(edit relay: Relay, edit sender: Sender, now: MonotonicTime) -> List<Block> {
  var blocks = List<Block>(), packet = List<u8>()
  while sender.next_packet(now, edit packet) {
    if take relay.receive(packet, now) is some(block) { blocks.push(block) }
  }

  blocks
}
