// When packets go out, and in what order.
import extents { Block, Layout, Relay, Sender, SenderId, Timing }
import ./by_hand { get_room, start, upload }
import ./wire

const one_extent = Layout { extent_count: 1, unit_size: 16 }
const slow = Timing { notice_delay: 1s, resend_after: 5s, idle_after: 60s }

test "a repeat waits for `resend_after`, and a notice of freeing for `notice_delay`" {
  var relay = Relay.new(one_extent, slow), sender = Sender.new(1, one_extent, slow)
  var packet = List<u8>(), lost = List<u8>()
  relay.admit(1)
  get_room(edit relay, edit sender)
  expect sender.place("hello") == 0 and sender.next_packet(start, edit lost)

  expect not sender.next_packet(start + 4999ms, edit packet)
  expect sender.next_packet(start + 5s, edit packet) and packet == lost
  relay.free(try relay.receive(packet, start + 5s), start + 5s)

  expect relay.next_packet(start + 5999ms, edit packet) is none
  expect relay.next_packet(start + 6s, edit packet) == 1
  sender.receive(packet, start + 6s)
  expect relay.next_packet(start + 6s, edit packet) is none
  expect sender.free_bytes() == 1024 and sender.is_settled()
}

test "an unused extent isn't recalled until `idle_after` has passed" {
  var relay = Relay.new(one_extent, slow), packet = List<u8>()
  var senders = List.filled_by(3, id => Sender.new(u32(id), one_extent, slow))
  for id in 1..=u32(2) { relay.admit(id) }
  get_room(edit relay, edit senders[1])

  for tick in 1..=65 * 4 {
    now = start + tick * 250ms
    if now == start + 30s { senders[2].ask_for_room() }
    for edit sender in senders { expect upload(edit relay, edit sender, now).is_empty() }
    while relay.next_packet(now, edit packet) is some(to) {
      expect wire.kind_of(packet) != :recalled or now >= start + 60s
      senders[to].receive(packet, now)
    }
  }

  expect relay.owner_of(0) == 2 and senders[2].free_bytes() == 1024
}

// Returns who each of the relay's packets is for. They're all lost.
fn addressees(edit relay: Relay, now: MonotonicTime) -> List<SenderId> {
  var ids = List<SenderId>(), packet = List<u8>()
  while relay.next_packet(now, edit packet) is some(id) { ids.push(id) }
  ids
}

test "senders take turns at the relay's packets" {
  layout = Layout { extent_count: 16, unit_size: 16 }
  var relay = Relay.new(layout), blocks = List<List<Block>>()
  for id in 1..=u32(3) { relay.admit(id) }
  for id in 1..=u32(3) {
    var sender = Sender.new(id, layout)
    get_room(edit relay, edit sender)
    for _ in 0..2 { sender.place("x") }
    blocks.push(upload(edit relay, edit sender, start))
  }

  for now in [start, start + 250ms] {
    for edit own in blocks { relay.free(own.remove(0), now) }
    expect addressees(edit relay, now + 250ms) == [1, 2, 3]
  }

  expect addressees(edit relay, start + 3s) == [1, 2, 3, 1, 2, 3]
}
