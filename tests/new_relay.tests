// A relay that's replaced by one with a higher life.
import extents { Layout, Life, Relay, Sender }
import random
import ./by_hand { get_room, start }
import ./street { Street, keeping_one, large }
import ./wire

test "a sender is told of the restart, and can place its unconfirmed blocks again" {
  var street = Street.new(1, 3)
  street.world.ask_for_room(1)
  street.wait(5)
  street.restart_relay()
  expect street.place_within(5, 2, "berry") == 0
  street.wait()

  for word in ["one", "two"] { expect street.world.place_bytes(1, word) is not none }
  sent = street.tick_without(packet => packet.sender == 1)
  expect sent.size == 2 and sent.all(packet => street.world.deliver(packet))
  street.wait(4)
  expect street.world.held_count() == 1 and street.world.state(1) == :relay_restarted
  expect street.world.free_bytes(1) == 0 and street.world.unconfirmed(1) == ["one", "two"]

  street.world.restart(1)
  expect street.place_within(30, 1, "one") == 16 and street.world.place_bytes(1, "two") == 32
  street.wait(60)
  expect street.world.held_count() == 3
  for position, word in ["berry", "one", "two"] { expect street.world.read(position) == word.bytes }
}

test "a sender is told once at most for each packet, and then both sides fall silent" {
  var street = keeping_one()
  street.restart_relay()
  expect street.world.place(1, 1)
  heard = street.log.size
  for _ in 0..20 { _ = street.tick_without(packet => not packet.is_for_relay) }
  expect street.log[heard..].size == 20
    and street.log[heard..].count(packet => packet.is_for_relay) == 10

  street.wait(2)
  street.world.ask_for_room(1)
  street.wait(600)
  expect street.log[heard..].size == 22 and not street.world.place(1, 2000)
}

test "a sender that was waiting in the old relay's line is told too" {
  var street = keeping_one()
  expect street.place_within(60 + each(0..10), 2, large) is none
  street.restart_relay()
  expect street.place_within(12, 2, large) is none
  expect street.world.state(2) == :relay_restarted
}

test "waiting costs one receipt in ten seconds, and none once the program stops trying" {
  var street = keeping_one()
  expect street.place_within(30, 2, large) is none
  heard = street.log.size
  expect street.place_within(100, 2, large) is none
  expect street.log.size == heard + 10
  expect street.log[heard..].all(packet => wire.kind_of(packet.bytes) == :sender_receipt)
  street.wait(600)
  expect street.log.size == heard + 11
}

test "a sender belongs to the first life of the relay that it hears from" {
  var street = Street.new(1, 1)
  street.world.ask_for_room(0)
  street.wait()
  old_grant = street.tick_without(_ => true)
  street.restart_relay(4_294_967_295)
  street.wait()
  new_grant = street.tick_without(_ => true)
  expect old_grant.size == 1 and new_grant.size == 1

  if each(false, true) {
    expect street.world.deliver(old_grant[0]) and street.world.deliver(new_grant[0])
    expect street.world.state(0) == :relay_restarted
  } else {
    expect street.world.deliver(new_grant[0]) and street.world.place_bytes(0, "new") == 0
  }

  expect not street.world.deliver(old_grant[0])
}

test "a late receipt from the old relay doesn't confirm a block once the new one is known" {
  var street = keeping_one()
  expect street.world.place_bytes(1, "maybe") == 16
  street.wait()
  receipts = street.tick_without(_ => true)
  street.restart_relay()
  street.wait(3)
  expect receipts.size == 1 and not street.world.deliver(receipts[0])
  expect street.world.unconfirmed(1) == ["maybe"]
}

test "a packet for an earlier relay frees nothing, but shuts out its sender's earlier lives" {
  var street = Street.new(2, 1)
  street.world.ask_for_room(0)
  request = street.tick_without(_ => true)[0]
  street.world.restart(0)
  expect street.place_within(5, 0, "for the old relay") == 0
  block = street.tick_without(_ => true)[0]

  street.restart_relay()
  expect street.world.deliver(request) and street.world.deliver(block)
  expect street.world.owners() == [0, none] and not street.world.deliver(request)
  street.wait()
  expect street.world.state(0) == :relay_restarted
}

test "a packet for a later relay is refused, and so is an old one from a stranger or a relay" {
  var relay = Relay.new(Layout { extent_count: 1, unit_size: 16 }, life: 5), packet = List<u8>()
  now = MonotonicTime.distant_past()
  relay.admit(1)
  for_later_relay = wire.packet(:request, [1, 0, 0, 0, 1, 16, 1, 1], lives: [0, 6])
  from_stranger = wire.packet(:sender_receipt, [2, 0, 0], lives: [0, 4])
  from_relay = wire.packet(:relay_receipt, [1, 0, 0], lives: [0, 4])
  expect relay.receive(for_later_relay, now) fails :wrong_life
  expect relay.receive(from_stranger, now) fails :misaddressed
  expect relay.receive(from_relay, now) fails :misaddressed
  expect relay.next_packet(now + 1h, edit packet) is none
}

test "a relay with a lowered life refuses a sender and never tells it, but a higher one does" {
  layout = Layout { extent_count: 16, unit_size: 16 }
  var relay = Relay.new(layout, life: 5), sender = Sender.new(1, layout), packet = List<u8>()
  relay.admit(1)
  get_room(edit relay, edit sender)

  relay = Relay.new(layout, life: 4)
  relay.admit(1)
  sender.place("hello")
  var now = start, refused = 0
  while now < start + 60s {
    while sender.next_packet(now, edit packet) {
      expect relay.receive(packet, now) fails :wrong_life
      refused += 1
    }

    expect relay.next_packet(now, edit packet) is none and sender.state() == :active
    now += 250ms
  }

  expect refused == 30

  relay = Relay.new(layout, life: 6)
  relay.admit(1)
  expect sender.next_packet(now, edit packet) and relay.receive(packet, now) is none
  expect relay.next_packet(now, edit packet) == 1
  sender.receive(packet, now)
  expect sender.state() == :relay_restarted and sender.unconfirmed() == ["hello".bytes.list()]
}

fn block_packet_size(life: Life, relay_life: Life) -> Size {
  var street = Street.new(1, 1)
  street.world.restart(0, life)
  street.restart_relay(relay_life)
  expect street.place_within(2, 0, "block") == 0
  packet = street.tick_without(_ => true)[0]
  expect wire.kind_of(packet.bytes) == :block
  packet.bytes.size
}

test "a block's packet grows by two bytes at most while both lives are under 128" {
  // With no lives it has a kind, an id, a receipt, a number, a place and five bytes.
  expect block_packet_size(0, 0) == 11
  expect block_packet_size(each(0, 1, 127), each(0, 1, 127)) <= 13
}

// In a later life, the farewell is also the first packet that the new relay accepts from it.
test "a sender is told at once, even if its delayed farewell arrives before the answer" {
  layout = Layout { extent_count: 16, unit_size: 16 }
  var relay = Relay.new(layout), sender = Sender.new(1, layout, life: each(0, 1))
  var now = MonotonicTime.distant_past()
  var packet = List<u8>(), farewell = List<u8>(), receipt = List<u8>()
  relay.admit(1)
  sender.ask_for_room()
  expect sender.next_packet(now, edit packet) and relay.receive(packet, now) is none
  expect relay.next_packet(now, edit packet) == 1 and wire.kind_of(packet) == :granted

  sender.leave()
  expect sender.next_packet(now, edit farewell) and wire.kind_of(farewell) == :farewell
  sender.receive(packet, now)
  now += 250ms
  expect sender.next_packet(now, edit receipt) and wire.kind_of(receipt) == :sender_receipt

  relay = Relay.new(layout, life: 1)
  relay.admit(1)
  for late in [receipt, farewell] { expect relay.receive(late, now) is none }
  expect relay.next_packet(now, edit packet) == 1
  sender.receive(packet, now)
  expect sender.state() == :relay_restarted
}

// The model checks that each is answered by the next packets that the relay transmits.
test "a packet for an earlier relay is answered at once, whatever else arrives with it" (
  seed: u32,
) {
  var street = Street.new(1, 1), rng = random.new(seed)
  for life in 0..3 {
    if life > 0 { street.world.restart(0) }

    // What it sends before it hears from the relay names no life of the relay.
    for _ in 0..2 {
      match rng.below(3) {
        0 => street.world.ask_for_room(0)
        1 => street.world.leave(0)
        else => {}
      }

      _ = street.tick_without(packet => not packet.is_for_relay)
    }

    street.wait(4)
  }

  var late = street.log.filter(packet => packet.is_for_relay)
  for _ in 0..50 {
    street.restart_relay()
    rng.shuffle(edit late)
    for packet in late.first_items(1 + rng.below(4)) { street.world.deliver(packet) }
    _ = street.world.transmit()
  }
}
