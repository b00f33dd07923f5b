import ./numbers { Numbers }
import ./packets { Kind, Packet }

const start = MonotonicTime.distant_past()

fn new_sender() -> Sender { Sender.new(7, Layout { extent_count: 4, unit_size: 10 }) }

// A packet from the relay, which confirms the sender's first few.
fn notice(number: Size, kind: Kind, parts: [Part], confirmed: Size = 0) -> List<u8> {
  var body = List<u8>(), bytes = List<u8>()
  ranges.write(parts, edit body)
  Packet { kind, sender: 7, receipt: Numbers { floor: confirmed }, number, body }.write(edit bytes)
  bytes
}

fn Sender.kinds_due(edit self) -> List<Kind> {
  var kinds = List<Kind>(), bytes = List<u8>()
  while @next_packet(start, edit bytes) { kinds.push(packets.parse(bytes).kind) }
  kinds
}

test "it asks once, and then places blocks without asking" {
  var sender = new_sender()
  for _ in 0..3 { expect sender.place("hello") fails :no_room }
  expect sender.kinds_due() == [:request]

  sender.receive(notice(0, :granted, [Part.whole(2)]), start)
  expect sender.place("hello, relay") == 1280
  expect sender.place("again") == 1300
  expect sender.kinds_due() == [:block, :block] and sender.free_bytes() == 610
}

test "it asks for more before it runs out" {
  var sender = new_sender()
  sender.receive(notice(0, :granted, [Part.whole(0)]), start)
  sender.place("x".repeat(480))
  expect sender.kinds_due() == [:block]
  sender.place("x")
  expect sender.kinds_due() == [:block, :request]
}

test "turned down with no block waiting, it asks again only if it's low and has no empty extent" {
  block_count = each(0..=5)
  var sender = Sender.new(7, Layout { extent_count: 5, unit_size: 10 })
  sender.receive(notice(0, :granted, List.filled_by(5, extent => Part.whole(extent))), start)
  sender.ask_for_room()
  for _ in 0..block_count { sender.place("x".repeat(640)) }
  _ = sender.kinds_due()

  sender.receive(notice(1, :granted, []), start)
  expect sender.kinds_due().has(:request) == (block_count == 5)
  sender.ask_for_room()
  expect sender.kinds_due().has(:request) == (block_count < 5)
}

test "it asks again for a refused block if a recall has overtaken the grant" {
  var sender = new_sender()
  expect sender.place("x") fails :no_room
  expect sender.kinds_due() == [:request]
  sender.receive(notice(1, :recalled, [Part.whole(0)]), start)
  sender.receive(notice(0, :granted, [Part.whole(0)]), start)
  expect sender.kinds_due() == [:request, :given_up]
}

test "a request is revised when other blocks are tried, but only once it's confirmed" {
  var sender = new_sender(), bytes = List<u8>()
  for size in [50, 640, 20] { expect sender.place("x".repeat(size)) fails :no_room }
  expect sender.kinds_due() == [:request]
  sender.receive(notice(0, :relay_receipt, [], confirmed: 1), start)
  expect not sender.next_packet(start, edit bytes)
  expect sender.next_packet(start + 2s, edit bytes) and bytes == [9, 7, 0, 0, 1, 4, 10, 2, 64]

  // The largest block is forgotten ten seconds after a smaller one was tried in its place.
  sender.receive(notice(0, :relay_receipt, [], confirmed: 2), start + 2s)
  for second in 3..12 {
    expect not sender.next_packet(start + second * 1s, edit bytes)
  }

  expect sender.next_packet(start + 12s, edit bytes) and bytes.ends_with([2, 2])
  sender.receive(notice(0, :relay_receipt, [], confirmed: 3), start + 12s)
  expect not sender.next_packet(start + 1h, edit bytes)
}

test "a block that could never fit asks for nothing" {
  var sender = new_sender()
  expect sender.place("x".repeat(641)) fails :too_large
  expect sender.kinds_due() == []
}

test "a late repeat of a notice doesn't free the bytes' next block" {
  var sender = new_sender()
  grant = notice(0, :granted, [Part.whole(0)])
  freed = notice(1, :freed, [Part { extent: 0, units: 1 }])
  sender.receive(grant, start)
  expect sender.place("first") == 0
  sender.receive(freed, start)
  expect sender.place("second") == 0

  sender.receive(freed, start)
  sender.receive(grant, start)
  expect sender.place("third") == 10
}

test "a notice that can't be true is refused whole" {
  var sender = new_sender()
  sender.receive(notice(0, :granted, [Part.whole(1)]), start)
  sender.place("x")
  untrue: List<(Kind, List<Part>)> = [
    (:granted, [Part.whole(0), Part.whole(1)]),
    (:granted, [Part { extent: 1, units: 1 }]),
    (:recalled, [Part.whole(1), Part { extent: 2, units: 1 }]),
    (:freed, [Part { extent: 1, units: 0b11 }]),
    (:freed, [Part { extent: 1, units: 1 }, Part.whole(2)]),
  ]

  for (kind, parts) in untrue {
    expect sender.receive(notice(1, kind, parts), start) fails :contradictory
    expect sender.free_bytes() == 630
  }

  sender.receive(notice(1, :freed, [Part { extent: 1, units: 1 }]), start)
  expect sender.free_bytes() == 640
}

test "a grant may name part of an extent, and a notice that frees the rest may overtake it" {
  var sender = new_sender()
  sender.receive(notice(1, :freed, [Part { extent: 0, units: 0b01 }]), start)
  expect sender.receive(notice(0, :granted, [Part.whole(0)]), start) fails :contradictory
  sender.receive(notice(0, :granted, [Part { extent: 0, units: ~u64(0b11) }]), start)
  expect sender.free_bytes() == 630
  expect sender.place("x".repeat(11)) == 20 and sender.place("x") == 0
}

test "a request waits for room on the link, and goes ahead of new blocks" {
  var sender = new_sender()
  sender.receive(notice(0, :granted, [Part.whole(0), Part.whole(1)]), start)
  for _ in 0..64 { sender.place("x") }
  sender.ask_for_room()
  expect sender.place("x") fails :link_full
  expect sender.kinds_due().size == 64 and not sender.is_settled()

  sender.receive(notice(0, :relay_receipt, [], confirmed: 1), start)
  expect sender.place("x") fails :link_full
  expect sender.kinds_due() == [:request]
}

test "a recalled extent takes no more blocks, and is given up once its last one has arrived" {
  var sender = new_sender(), bytes = List<u8>()
  sender.receive(notice(0, :granted, [Part.whole(0), Part.whole(1)]), start)
  expect sender.place("on its way") == 0
  sender.receive(notice(1, :recalled, [Part.whole(0)]), start)
  expect sender.place("next") == 640
  expect sender.kinds_due() == [:block, :block]

  // The block in the other extent doesn't matter.
  sender.receive(notice(0, :relay_receipt, [], confirmed: 1), start)
  expect sender.next_packet(start, edit bytes) and sender.free_bytes() == 630
  expect packets.parse(bytes).kind == :given_up and packets.parse(bytes).body == [1, 63]
}

test "a recalled extent isn't given up while an earlier notice may bring more of it" {
  var sender = new_sender()
  sender.receive(notice(0, :granted, [Part.whole(0), Part.whole(1), Part.whole(2)]), start)
  for _ in 0..2 { sender.place("x".repeat(640)) }
  _ = sender.kinds_due()

  // Only the empty one can go at once.
  all_three = [Part.whole(0), Part.whole(1), Part.whole(2)]
  sender.receive(notice(2, :recalled, all_three, confirmed: 2), start)
  expect sender.kinds_due() == [:given_up]
  sender.receive(notice(1, :freed, [Part.whole(1)]), start)
  expect sender.kinds_due() == [:given_up_full, :given_up]
}

test "a recall that overtakes its grant still counts, and its repeat doesn't" {
  var sender = new_sender()
  recall = notice(1, :recalled, [Part.whole(0)])
  sender.receive(recall, start)
  expect sender.kinds_due() == []
  sender.receive(notice(0, :granted, [Part.whole(0)]), start)
  expect sender.kinds_due() == [:given_up] and sender.free_bytes() == 0

  sender.receive(notice(2, :granted, [Part.whole(0)]), start)
  sender.receive(recall, start)
  expect sender.kinds_due() == [] and sender.free_bytes() == 640
}

// If it could, it would be given up a second time, and a notice that names an extent twice can't be
// written.
test "an extent can't be granted again while its confirmation waits for room on the link" {
  var sender = new_sender()
  sender.receive(notice(0, :granted, [Part.whole(0), Part.whole(1), Part.whole(2)]), start)
  for _ in 0..64 { sender.place("x") }
  expect sender.kinds_due().size == 64
  sender.receive(notice(1, :recalled, [Part.whole(2)]), start)
  for kind in [Kind.granted, :recalled] {
    expect sender.receive(notice(2, kind, [Part.whole(2)]), start) fails :contradictory
  }

  sender.receive(notice(0, :relay_receipt, [], confirmed: 1), start)
  expect sender.kinds_due() == [:given_up]
  sender.receive(notice(2, :granted, [Part.whole(2)]), start)
  expect sender.free_bytes() == 1280
}

test "the unconfirmed blocks are those that no receipt names, in the order placed" {
  var sender = new_sender(), bytes = List<u8>()
  sender.receive(notice(0, :granted, [Part.whole(0)]), start)
  for word in ["a", "b", "", "d"] { sender.place(word) }
  sender.ask_for_room()
  expect sender.unconfirmed() == [['a'], ['b'], [], ['d']]

  _ = sender.kinds_due()
  receipt = Numbers { above: 0b10 }
  Packet { kind: :relay_receipt, sender: 7, receipt, number: 0, body: [] }.write(edit bytes)
  sender.receive(bytes, start)
  expect sender.unconfirmed() == [['a'], [], ['d']]
}
