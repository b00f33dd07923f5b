// Senders that leave.
import extents { Layout, Relay, Sender }
import random
import ./street { Street, fifty, held_up_by_a_large_block, keeping_one }
import ./watched { Transmission }
import ./wire

test "a leaving sender keeps its extent until its last block has arrived" {
  var street = Street.new(1, 3), offset: Size? = none
  expect street.place_within(5, 1, "bye") == 0
  street.world.leave(1)
  for _ in 0..60 {
    // The model checks that a sender that isn't active fails with `:ended`.
    expect street.world.state(1) == :leaving and not street.world.place(1, 1)
    expect street.world.unconfirmed(1) == ["bye"] and street.world.owner_of(0) == 1
    expect not street.world.place(2, 50)
    _ = street.tick_without(packet => packet.bytes.ends_with("bye"))
  }

  // It's switched off as soon as it has left.
  var seconds_off = 0
  for second in 0..620 {
    if offset is none { offset = street.world.place_bytes(2, fifty) }
    is_off = street.world.state(1) == :left
    if second == 10 {
      expect is_off and street.world.unconfirmed(1) == [] and offset == 16
    }

    unheard = street.tick_without(packet => is_off and packet.sender == 1)
    if is_off { seconds_off += 1 }
    if seconds_off >= 5 { expect unheard.is_empty() }
  }

  expect street.world.read(0) == "bye".bytes
}

test "a sender can leave while its request is on its way, and come back" (seed: u32) {
  var street = Street.new(16, 2), rng = random.new(seed), delayed = List<Transmission>()
  street.world.ask_for_room(1)
  if rng.chance(0.5) { delayed = street.tick_without(_ => true) }
  street.world.leave(1)
  for _ in 0..200 {
    delayed.append(street.tick_without(_ => true))
    rng.shuffle(edit delayed)
    while rng.chance(0.6) and delayed.pop() is some(packet) { expect street.world.deliver(packet) }
    if street.world.state(1) == :left { break }
  }

  expect street.world.state(1) == :left and street.world.owners().all(owner => owner is none)
  var again = copy street.log
  rng.shuffle(edit again)
  for packet in again {
    expect street.world.deliver(packet) and street.world.owners().all(owner => owner is none)
    street.wait()
  }

  street.world.restart(1)
  expect street.place_within(2, 1, "back") is not none
  street.wait()
  expect street.world.read(0) == "back".bytes
}

test "a sender leaves without waiting for a grant that never arrives" {
  var street = Street.new(1, 1)
  street.world.ask_for_room(0)
  street.wait()
  street.world.leave(0)
  for _ in 0..3 {
    _ = street.tick_without(packet => wire.kind_of(packet.bytes) == :granted)
  }

  expect street.world.state(0) == :left and street.world.owner_of(0) is none
}

test "what was set aside for a sender is spare once it leaves" {
  var street = held_up_by_a_large_block()
  street.world.leave(2)
  expect street.place_within(10, 3, fifty) == 16
}

test "a sender with a full link leaves once all of its blocks have arrived" {
  var street = Street.new(300, 1)
  while street.world.owners().has(none) {
    street.world.ask_for_room(0)
    street.wait(2)
  }

  for _ in 0..64 { expect street.world.place(0, 1) }
  expect not street.world.place(0, 1)
  street.world.leave(0)
  street.wait(4)
  expect street.world.state(0) == :left and street.world.held_count() == 64
  expect street.world.owners().all(owner => owner is none)
}

test "once a sender has left, asking and leaving do nothing, and nor does a new relay" {
  var street = keeping_one()
  request = street.log[0]
  street.world.leave(1)
  street.world.ask_for_room(1)
  street.wait(3)
  heard = street.log.size
  street.world.ask_for_room(1)
  street.world.leave(1)
  street.free(0)
  street.wait(60)
  expect street.world.state(1) == :left and street.log.size == heard

  // A new relay takes a late first request for a fresh one, as README.md's limits say.
  street.restart_relay()
  expect street.world.deliver(request)
  street.wait(5)
  expect street.world.state(1) == :left and street.world.owner_of(0) == 1
  street.world.restart(1)
  street.wait()
  expect street.world.owner_of(0) is none
}

test "a leaving sender is told that the relay has restarted" {
  var street = keeping_one()
  street.restart_relay()
  expect street.world.place_bytes(1, "bye") is not none
  street.world.leave(1)
  street.wait(2)
  street.world.leave(1)
  expect street.world.state(1) == :relay_restarted and street.world.unconfirmed(1) == ["bye"]
}

test "a farewell with the wrong Layout ends nothing, and no block follows a good one" {
  layout = Layout { extent_count: 1, unit_size: 16 }
  now = MonotonicTime.distant_past()
  var relay = Relay.new(layout), packet = List<u8>()
  relay.admit(1)
  _ = relay.receive(wire.packet(:request, [1, 0, 0, 0, 1, 16, 1, 1]), now)
  expect relay.next_packet(now, edit packet) == 1

  var sender = Sender.new(1, Layout { ..layout, unit_size: 32 }, life: 1)
  sender.leave()
  expect sender.next_packet(now, edit packet)
  expect relay.receive(packet, now) fails :wrong_layout
  expect relay.receive(wire.packet(:farewell, [1, 0, 0, 1, 1, 32, 1, 1]), now) fails :wrong_layout
  expect relay.owner_of(0) == 1

  _ = relay.receive(wire.packet(:farewell, [1, 0, 0, 1, 1, 16, 1, 1]), now)
  expect relay.receive(wire.packet(:block, [1, 0, 0, 2, 0], "x"), now) fails :not_granted
}

test "a sender that restarts every two minutes loses no room" {
  set_time_limit(120s)
  var street = Street.new(16, 2)
  street.hold_time = 3
  for life in 0..=200 {
    if life > 0 { street.world.restart(1) }
    before = street.world.placed_count
    for second in 0..120 {
      // The model checks that no block arrives twice.
      for _ in 0..3 { street.world.place(1, 100) }
      if second == 5 { expect street.world.placed_count > before }
      street.wait()
    }

    expect street.world.placed_count > before + 300
  }

  street.world.leave(1)
  street.wait(5)
  expect street.world.state(1) == :left and street.world.owners().all(owner => owner is none)
}
