// Senders that may have only so many extents.
import extents { Cap, Layout, Relay, Sender, SenderId }
import random
import ./street { Street, large, littered }
import ./wire

// There are 16 extents, and sender 1 has a cap.
fn capped_at(cap: Cap?) -> Street {
  var street = Street.new(16, 3)
  street.world.set_cap(1, cap)
  street
}

test "a sender stops at its cap, and its neighbor gets the rest" {
  var street = capped_at(3)
  expect street.try_for(60, 1) == 3
  expect street.world.extents_of(1) == 3 and street.unowned_count() == 13
  expect street.try_for(60, 2) == 13
  for _ in 0..600 {
    expect not street.world.place(1, 1024) and not street.world.place(2, 1024)
    street.wait()
  }

  expect street.recalled_count() == 0
}

test "a sender at its cap reuses its own room, and gets more once the cap is raised or lifted" {
  var street = capped_at(3)
  expect street.try_for(60, 1) == 3
  street.free(1024)
  expect street.place_within(5, 1, large) == 1024 and street.world.extents_of(1) == 3

  street.world.set_cap(1, 5)
  expect street.try_for(15, 1) == 2
  expect street.try_for(60, 1) == 0 and street.world.extents_of(1) == 5

  street.world.set_cap(1, none)
  expect street.try_for(60, 1) == 11 and street.world.extents_of(1) == 16
}

test "a capped sender that loses power doesn't shut its neighbor out" {
  var street = capped_at(8)
  expect street.try_for(60, 1) == 8
  for extent in 0..8 { street.free(extent * 1024) }

  expect street.seconds_to_place(2, 50, packet => packet.sender == 1) <= 5
}

test "a cap lasts through its sender's restarts and leaving" {
  var street = capped_at(2)
  for life in 0..3 {
    if life == 2 {
      street.world.leave(1)
      street.wait(5)
      expect street.world.state(1) == :left
    }

    if life > 0 { street.world.restart(1) }
    var placed = 0
    for _ in 0..60 {
      placed += street.try_for(1, 1)
      expect street.world.extents_of(1) <= 2
    }

    expect placed == 2
  }
}

test "a new relay has no caps" {
  var street = capped_at(2)
  expect street.try_for(60, 1) == 2
  street.restart_relay()
  street.world.restart(1)
  expect street.try_for(60, 1) == 16
}

test "waiting at a cap takes few packets" {
  var street = capped_at(1)
  expect street.try_for(600, 1) == 1 and street.log.size < 100
}

test "an id that isn't admitted can't be capped, and a cap of all the extents changes nothing" {
  layout = Layout { extent_count: 16, unit_size: 16 }
  var relay = Relay.new(layout), sender = Sender.new(9, layout)
  var now = MonotonicTime.distant_past(), packet = List<u8>()
  expect not relay.set_cap(9, 1, now)
  sender.ask_for_room()
  expect sender.next_packet(now, edit packet)
  expect relay.receive(packet, now) fails :misaddressed

  relay.admit(9)
  if each(false, true) { expect relay.set_cap(9, 100, now) }
  for second in 0..120 {
    if second == 60 { expect relay.set_cap(9, 16, now) }
    if second >= 60 {
      for extent in 0..16 { expect relay.owner_of(extent) == 9 }
      expect sender.place(large) fails :no_room
    } else {
      _ = sender.place(large) catch :no_room { 0 }
    }

    now += 1s
    while sender.next_packet(now, edit packet) { _ = relay.receive(packet, now) }
    while relay.next_packet(now, edit packet) is not none {
      expect wire.kind_of(packet) != :recalled
      sender.receive(packet, now)
    }
  }
}

test "no more idle extents are recalled for a sender than its cap leaves room for" {
  var street = capped_at(5)
  street.settle_in(2, 16, [])
  street.wait(20)
  expect street.try_for(120, 1) == 5
  expect street.recalled_count() == 5 and street.world.extents_of(2) == 11
}

test "a busy neighbor shares with a waiting sender only up to its cap, and more once that's lifted" {
  var street = capped_at(2)
  expect street.try_for(60, 2) == 16
  for (cap, share) in [(some(Cap(2)), 2), (none, 8)] {
    street.world.set_cap(1, cap)
    street.hold_time = 3
    street.free_all()
    for _ in 0..200 {
      for sender in 1..=u32(2) {
        while street.world.place(sender, 512) {}
      }

      street.wait()
    }

    expect street.world.extents_of(1) == share and street.recalled_count() == share
  }
}

test "what's set aside for a sender counts toward its cap" {
  var street = littered([16, 16, 16, 16]), placed = 0
  street.world.set_cap(2, 1)
  expect street.try_for(30, 2) == 0
  for _ in 0..60 {
    expect not street.world.place(2, 1024)
    placed += street.try_for(1, 3, 1008)
  }

  expect placed == 3 and street.unowned_count() == 1
  offset = 1024 * try street.world.owners().find(none)
  street.free(offset)
  expect street.place_within(5, 2, large) == offset
}

test "nothing more is recalled for a sender whose cap is taken up by what's set aside" {
  cap = each(1, 2)
  var street = capped_at(cap)
  street.settle_in(2, 16, List.filled(16, 16))
  expect street.try_for(300, 1) == 0
  expect street.recalled_count() == cap and street.world.extents_of(2) == 16 - cap
}

test "a sender at its cap that moves on from a large block is served in its place" {
  var street = littered([16, 16, 16, 16])
  street.world.set_cap(2, 1)
  expect street.try_for(30, 2) == 0
  expect street.place_within(20, 2, "small") is not none and street.world.extents_of(2) == 1
}

test "a sender at its cap doesn't wait for the extent that's set aside, if another clears" {
  var street = littered([16, 32])
  street.world.set_cap(2, 1)
  expect street.try_for(5, 2) == 0
  street.free(1024)
  expect street.place_within(5, 2, large) == 1024
}

test "lowering a cap makes the extents with the fewest units held spare, with nobody waiting" {
  var street = Street.new(6, 3)
  street.settle_in(1, 6, [48, 1024, 16, 500, 32])
  street.world.set_cap(1, 3)
  expect street.world.extents_of(1) == 6
  street.wait(3)
  expect street.world.owners() == [1, 1, none, 1, none, none] and street.recalled_count() == 3
  expect street.world.free_bytes(1) == 976 + 512 and street.world.held_count() == 5
  expect street.try_for(60, 1) == 0 and street.try_for(60, 2, 992) == 3
}

// Sender 2 has extent 0, and its large block has extents 1 and 2 set aside.
fn with_two_set_aside() -> Street {
  var street = littered([16, 32, 48, 64])
  expect street.place_within(5, 2, "small") == 16
  expect street.try_for(30, 2) == 0 and street.world.owners() == [2, none, none, none]
  street
}

test "lowering a cap takes back what's set aside first, and a waiting neighbor gets it at once" {
  var street = with_two_set_aside()
  expect street.try_for(5, 3, 976) == 0
  street.world.set_cap(2, 2)
  expect street.world.owners() == [2, 3, none, none]
  expect street.try_for(5, 3, 976) == 1

  street.world.set_cap(2, 1)
  expect street.try_for(5, 3, 976) == 1
  expect street.world.owners() == [2, 3, 3, 3] and street.recalled_count() == 0
}

test "what's still set aside after a cap is lowered is granted once it clears" {
  var street = with_two_set_aside()
  street.world.set_cap(2, 2)
  street.free(2048)
  expect street.place_within(5, 2, large) == 2048 and street.world.extents_of(2) == 2
}

test "a silent sender keeps its extras until it answers, and they count toward its cap" {
  var street = Street.new(16, 3)
  street.settle_in(1, 16, [])
  for cap in [8, 8, 4, 6] {
    street.world.set_cap(1, cap)
    street.wait_without(30, packet => packet.sender == 1)
    expect street.world.extents_of(1) == 16
  }

  street.wait(5)
  expect street.world.extents_of(1) == 4 and street.unowned_count() == 12
  expect street.try_for(60, 1) == 6
}

test "a cap that's lowered before a grant has gone out takes back that grant's extents too" {
  var street = Street.new(16, 3)
  expect street.try_for(3, 1) == 1
  expect street.world.extents_of(1) == 2 and street.world.free_bytes(1) == 0
  street.world.set_cap(1, 1)
  street.wait(3)
  expect street.world.owner_of(0) == 1 and street.unowned_count() == 15
}

test "an extra extent stays with its sender while a block is on its way there" {
  var street = Street.new(2, 3)
  street.settle_in(1, 2, [1024])
  expect street.world.place_bytes(1, "late") == 1024
  street.world.set_cap(1, 1)
  for _ in 0..60 {
    _ = street.tick_without(packet => packet.bytes.ends_with("late"))
    expect street.world.owner_of(1) == 1
  }

  street.wait(5)
  expect street.world.owners() == [1, none] and street.world.read(1) == "late".bytes
}

type Few = Int where 1 <= it <= 8

// A cap of 3 would let the neighbor have extents recalled, to even out their shares.
test "a neighbor fares just as if the senders at their caps, and their extents, weren't there" (
  capped_count: Few,
  other_extents: Few,
  seed: u32,
) {
  var rng = random.new(seed)
  caps = List.filled_by(capped_count, _ => 1 + rng.below(2))
  var crowded = Street.new(caps.sum() + other_extents, 1 + capped_count)
  for index, cap in caps {
    crowded.world.set_cap(u32(1 + index), Cap(cap))
    expect crowded.try_for(10, u32(1 + index)) == cap
  }

  var alone = Street.new(other_extents, 1)
  alone.hold_time = rng.below(20)
  crowded.hold_time = alone.hold_time
  for _ in 0..100 {
    for sender in 1..=u32(capped_count) { expect not crowded.world.place(sender, 1024) }
    size = rng.below(1025)
    expect crowded.try_for(1, 0, size) == alone.try_for(1, 0, size)
  }
}

test "what's freed just before a cap is lowered is reported only in the extents that are kept" {
  var street = Street.new(3, 3)
  street.settle_in(1, 3, [1024, 1024, 16])
  expect street.world.place_bytes(1, "s") == 2064
  street.wait(2)
  for offset in [0, 1024, 2064] { street.free(offset) }
  street.world.set_cap(1, 1)
  street.wait(3)
  expect street.world.owners() == [none, none, 1] and street.world.free_bytes(1) == 1008
}

test "a sender's own small blocks keep its large one out, until it holds them back" {
  var street = Street.new(16, 2, ticks_per_second: 4), placed = 0
  street.world.set_cap(1, 1)
  street.hold_time = 5
  _ = street.try_for(10, 1, 50)
  for _ in 0..600 {
    expect not street.world.place(1, 1024)
    placed += street.try_for(1, 1, 50)
  }

  expect placed == 600
  expect street.place_within(10, 1, large) is not none
}
