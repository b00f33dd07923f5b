// Senders at their caps that trade what's set aside for them for room that they can use.
import extents { Cap }
import random
import ./street { Street, fifty, large, littered }
import ./wire

// The relay keeps sender 1's blocks, which fill extents 0 to 3. Sender 2's twelve extents are idle.
fn mostly_idle() -> Street {
  var street = Street.new(16, 4, ticks_per_second: 4)
  street.world.set_cap(1, 4)
  expect street.try_for(10, 1) == 4
  for extent in 4..16 { expect street.place_within(5, 2, large) == extent * 1024 }
  street.wait()
  for extent in 4..16 { street.free(extent * 1024) }
  street.wait(60)
  expect street.world.extents_of(2) == 12
  street
}

test "a capped sender that restarts beside its kept blocks gets an idle neighbor's extent" {
  var street = mostly_idle()
  street.world.restart(1)
  expect street.place_within(5, 1, fifty) is some(offset) and offset >= 4 * 1024
  expect street.recalled_count() == 1
}

test "a capped newcomer gets an idle neighbor's extent, though the spare ones are full" {
  var street = mostly_idle()
  street.world.leave(1)
  street.wait()
  street.world.set_cap(3, each(1, 2, 4))
  expect street.place_within(5, 3, fifty) is some(offset) and offset >= 4 * 1024
  expect street.recalled_count() == 1
}

test "a sender's last extent that's set aside is traded only for its largest block" {
  cleared = each(0..4)
  var street = littered([16, 16, 16, 16], ticks_per_second: 4)
  street.world.set_cap(2, 1)
  expect street.try_both(600, 2) is none

  street.free(cleared * 1024)
  expect street.try_both(5, 2) == cleared * 1024 and street.world.free_bytes(2) == 0
  expect street.world.extents_of(2) == 1
  expect street.try_for(60, 3, 1008) == 3
}

test "with two set aside, it trades the fuller for a smaller block, and that one becomes spare" {
  var street = littered([16, 32, 48, 64], ticks_per_second: 4)
  street.world.set_cap(2, 2)
  expect street.try_for(5, 2) == 0
  expect street.try_both(5, 2) == 2048 + 48
  for _ in 0..60 { _ = street.try_both(1, 2) }
  expect street.world.owners() == [none, none, 2, none]

  // Extent 0 is still set aside for the large block.
  expect street.try_for(5, 3, 960) == 2 and street.world.owners() == [none, 3, 2, 3]
  street.free(0)
  expect street.try_both(5, 2) == 0
}

test "an extent that has been granted is never traded" {
  var street = littered([16, 32], ticks_per_second: 4)
  street.world.set_cap(2, 1)
  expect street.place_within(5, 2, fifty) == 16
  street.wait()
  for offset in [16, 1024] { street.free(offset) }
  expect street.try_for(600, 2) == 0 and street.world.owners() == [2, none]
}

test "an extent in use is recalled for a trade just when it would be without a cap" {
  var waits = List<Int>()
  for cap in [some(Cap(1)), none] {
    var street = Street.new(4, 3, ticks_per_second: 4), waited = 0
    street.settle_in(1, 4, [1024, 1024, 1024, 1024])
    street.world.set_cap(1, 2)
    street.wait(5)
    street.free(1024 * try street.world.owners().find(1))
    expect street.place_within(5, 1, "kept") is not none
    street.world.set_cap(2, cap)
    while street.try_for(1, 2, 50) == 0 and waited < 60 { waited += 1 }
    waits.push(waited)
    expect street.recalled_count() == 2 + 1
  }

  expect waits[0] == waits[1] and 10 <= waits[0] <= 15
}

test "an extent that's recalled for a trade stays with a silent sender until that answers" {
  var street = Street.new(2, 4, ticks_per_second: 4)
  for sender in 1..=u32(3) { street.world.set_cap(sender, 1) }
  expect street.place_within(5, 1, large) == 0
  street.world.leave(1)
  street.wait(5)
  expect street.world.state(1) == :left and street.place_within(5, 2, large) == 1024
  street.wait()
  street.free(1024)
  street.wait(60)

  for _ in 0..60 {
    expect not street.world.place(3, 50)
    street.wait_without(1, packet => packet.sender == 2)
    expect street.world.owners() == [none, 2]
  }

  recall = try street.log.last_where(packet => wire.kind_of(packet.bytes) == :recalled)
  expect recall.sender == 2 and wire.units_in(recall.bytes) == List.filled_by(64, i => 64 + i)

  has_waiter_left = each(false, true)
  if has_waiter_left {
    street.world.leave(3)
    street.wait_without(1, packet => packet.sender == 2)
    expect street.world.state(3) == :left
    street.wait(5)
    expect street.world.owners() == [none, none]
  } else {
    expect street.place_within(5, 3, fifty) == 1024
  }
}

type Few = Int where 1 <= it <= 6

// Sender 2's block fits nowhere, until one of the kept blocks is freed. That one's extent may be
// spare, set aside or still sender 1's.
test "whatever its cap, a sender with no extents soon gets the one that has room for its block" (
  extent_count: Few,
  cap: Few,
  has_neighbor_left: Bool,
  seed: u32,
) {
  var rng = random.new(seed), street = Street.new(extent_count, 3, ticks_per_second: 4)
  units = 1 + rng.below(64)
  block = "b".repeat(16 * units)
  kept_sizes = List.filled_by(extent_count, _ => 1024 - 16 * rng.below(units))
  street.settle_in(1, extent_count, kept_sizes)
  if has_neighbor_left { street.world.leave(1) }
  street.world.set_cap(2, cap)
  expect street.place_within(rng.below(60), 2, block) is none

  offset = 1024 * rng.below(extent_count)
  street.free(offset)
  expect street.place_within(if has_neighbor_left { 5 } else { 25 }, 2, block) == offset
}
