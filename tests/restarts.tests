// Senders that are made again with a higher life.
import extents { BadPacket, Layout, Life, Relay, Sender }
import ./street { Street, fifty, held_up_by_a_large_block, keeping_one }
import ./wire

const layout = Layout { extent_count: 16, unit_size: 16 }

test "a restart frees the extents that a silent sender kept, and its held block stays" {
  var street = Street.new(16, 3)
  street.settle_in(1, 16, [])
  expect street.world.place_bytes(1, "keep") == 0
  street.wait(2)
  for _ in 0..600 {
    expect not street.world.place(2, 50)
    _ = street.tick_without(packet => packet.sender == 1)
  }

  street.world.restart(1)
  expect street.place_within(5, 2, fifty) is not none and not street.world.owners().has(1)
  expect street.world.read(0) == "keep".bytes and street.world.held[0].sender == 1

  // The unanswered recalls are gone too.
  street.wait(5)
  heard = street.log.size
  street.wait(600)
  expect street.log.size == heard
}

test "a late block of an earlier life can't take the place of a new one" {
  var street = keeping_one()
  expect street.world.place_bytes(1, "late") == 16
  late = street.tick_without(_ => true)
  old_packets = copy street.log

  street.world.restart(1)
  expect street.place_within(5, 1, "new") == 16
  expect late.size == 1 and not street.world.deliver(late[0])
  street.wait()
  expect street.world.held_count() == 2 and street.world.read(1) == "new".bytes
  for packet in old_packets {
    expect not street.world.deliver(packet) and street.world.free_bytes(1) == 992
  }
}

test "what was set aside for a sender is spare once it restarts" {
  var street = held_up_by_a_large_block()
  street.world.restart(2)
  expect street.place_within(10, 3, fifty) == 16
}

// Runs a sender for five seconds, and returns what the relay made of each packet.
fn verdicts(edit relay: Relay, take sender: Sender, edit now: MonotonicTime) -> List<BadPacket?> {
  var running = sender, found = List<BadPacket?>(), packet = List<u8>()
  for _ in 0..5 {
    now += 1s
    while running.next_packet(now, edit packet) {
      _ = relay.receive(packet, now) catch e {
        found.push(e)
        continue
      }

      found.push(none)
    }

    while relay.next_packet(now, edit packet) is not none { running.receive(packet, now) }
  }

  found
}

fn sender_in(life: Life, own: Layout, asks: Bool) -> Sender {
  var sender = Sender.new(1, own, life: life)
  if asks { sender.ask_for_room() }
  sender
}

test "neither a lower life nor a higher one with the wrong Layout ends a life" {
  asks = each(false, true)
  var relay = Relay.new(layout), now = MonotonicTime.distant_past()
  relay.admit(1)
  expect verdicts(edit relay, sender_in(3, layout, true), edit now) == [none, none]
  expect verdicts(edit relay, sender_in(2, layout, asks), edit now)
    == List<BadPacket?>.filled(3, :wrong_life)

  other = Layout { ..layout, unit_size: 32 }
  expect verdicts(edit relay, sender_in(4, other, asks), edit now)
    == List<BadPacket?>.filled(3, :wrong_layout)
  expect relay.owner_of(0) == 1

  expect verdicts(edit relay, sender_in(4_294_967_295, layout, false), edit now) == [none]
  for extent in 0..16 { expect relay.owner_of(extent) is none }
}

test "a later life greets the relay until it's heard, and asks for nothing" {
  var street = Street.new(1, 2)
  street.world.restart(1)
  expect not Sender.new(1, layout, life: 1).is_settled() and Sender.new(0, layout).is_settled()
  for _ in 0..5 { _ = street.tick_without(_ => true) }
  street.wait(60)
  expect street.log.map(packet => wire.kind_of(packet.bytes))
    == [:greeting, :greeting, :greeting, :greeting, :relay_receipt]
  expect street.world.owner_of(0) is none
}

test "a first block takes no longer in a later life, even if the greeting is lost" {
  var street = Street.new(1, 1)
  if each(false, true) { street.world.restart(0) }
  if each(false, true) { _ = street.tick_without(_ => true) }
  expect street.place_within(1, 0, "first") is none and street.place_within(1, 0, "first") == 0
}

test "a packet that's refused ends no life" {
  var street = Street.new(1, 3)
  forger = street.world.admit_forger()
  _ = street.world.deliver_forgery(forger, wire.packet(:request, [forger, 0, 0, 0, 1, 16, 1, 1]))
  expect street.world.owner_of(0) == forger

  // These are from the forger's life 1, and each has one fault.
  lives = [1, 0]
  forgeries = [
    wire.packet(:sender_receipt, [forger, 0, 0], lives: lives),             // It has no Layout.
    wire.packet(:block, [forger, 0, 0, 0, 5], "x", lives),                  // Nor has this.
    wire.packet(:granted, [forger, 0, 0, 0, 0, 64], lives: lives),          // It's a relay's kind.
    wire.packet(:greeting, [forger, 1, 0, 0, 1, 16, 1, 1], lives: lives),   // It confirms too much.
    wire.packet(:greeting, [forger, 0, 0, 64, 1, 16, 1, 1], lives: lives),  // It's too far ahead.
    wire.packet(:greeting, [forger, 0, 0, 0, 1, 16, 1], lives: lives),      // It's cut short.
  ]

  for bytes in forgeries { expect not street.world.deliver_forgery(forger, bytes) }
  greeting = wire.packet(:greeting, [forger, 0, 0, 0, 1, 16, 1, 1], lives: lives)
  expect street.world.deliver_forgery(forger, greeting) and street.world.owner_of(0) is none
}
