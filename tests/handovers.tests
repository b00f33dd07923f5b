// Extents that change hands while they hold blocks.
import random
import ./street { Street, cluttered, fifty, keeping_one, large }

test "a few kept blocks don't shut a newcomer out" {
  var street = Street.new(4, 3)
  street.settle_in(1, 4, [16, 16, 16, 16])
  expect street.place_within(20, 2, fifty) is not none
}

fn Street.free_room(self) -> (Int, Int) { (@world.free_bytes(1), @world.free_bytes(2)) }

test "a kept block stays put, and its bytes go to the extent's new owner once it's freed" {
  var street = keeping_one()
  expect street.place_within(20, 2, fifty) == 16
  expect street.world.owner_of(0) == 2 and street.free_room() == (0, 944)
  expect street.world.read(0) == "keep".bytes and street.world.held[0].sender == 1

  street.wait(2)
  street.free(0)
  street.wait(2)
  expect street.free_room() == (0, 960)
  expect street.world.place_bytes(2, "s".repeat(16)) == 0

  street.wait(10)
  for packet in street.log.reversed() {
    street.world.deliver(packet)
    expect street.world.held_count() == 2
    expect street.world.owner_of(0) == 2 and street.free_room() == (0, 944)
  }
}

test "an extent stays with its sender while a block is on its way there" {
  var street = keeping_one()
  expect street.world.place_bytes(1, "late") == 16
  for _ in 0..60 {
    expect not street.world.place(2, 50) and street.world.owner_of(0) == 1
    _ = street.tick_without(packet => packet.bytes.ends_with("late"))
  }

  expect street.place_within(20, 2, fifty) == 32
}

test "a block that's freed in the middle of a handover isn't lost" (seed: u32) {
  var rng = random.new(seed)
  for freed_at in 8..30 {
    var street = keeping_one(), is_placed = false, delayed = street.log.first_items(0).list()
    for second in 0..90 {
      is_placed = is_placed or street.world.place(2, 50)
      if second == freed_at { street.free(0) }
      delayed.append(street.tick_without(_ => rng.below(4) > 0))
      rng.shuffle(edit delayed)
      while rng.below(3) > 0 and delayed.pop() is some(packet) { street.world.deliver(packet) }
    }

    expect street.world.held.map(block => block.size) == [50]
    street.free(street.world.held[0].offset)
    for packet in delayed { street.world.deliver(packet) }
    street.wait(10)
    expect street.free_room() == (0, 1024)
  }
}

test "small blocks don't starve a large one" {
  var street = Street.new(2, 5), second = 0
  street.hold_time = 30
  while second < 60 or not street.world.place(4, 1024) {
    for sender in 1..=u32(3) { street.world.place(sender, 16) }
    street.wait()
    second += 1
    expect second <= 60 + 300
  }
}

type UpToSix = Int where 1 <= it <= 6
type Units = Int where 1 <= it <= 63

test "a newcomer whose block fits beside any kept one has room within 20 seconds" (
  extent_count: UpToSix,
  units: Units,
  seed: u32,
) {
  var street = Street.new(extent_count, 3), rng = random.new(seed)
  var kept_sizes = List.filled_by(extent_count, _ => 1 + rng.below(1024))
  kept_sizes[rng.below(extent_count)] = 1 + rng.below(1024 - 16 * units)
  street.settle_in(1, extent_count, kept_sizes)
  street.wait(rng.below(20))
  expect street.place_within(20, 2, "n".repeat(16 * units)) is not none

  // No block had to be cleared for, so no free room was put out of use.
  street.wait(5)
  held_bytes = street.world.held.sum(block => block.size.round_up(16))
  expect street.free_room().0 + street.free_room().1 == extent_count * 1024 - held_bytes
}

test "a block of any size is placed, however many small ones compete with it" (
  extent_count: UpToSix,
  rivals: UpToSix,
  units: Units,
  seed: u32,
) {
  var street = Street.new(extent_count, 1 + rivals), rng = random.new(seed), second = 0
  street.hold_time = rng.below(40)
  starts_at = rng.below(60)
  while second < starts_at or not street.world.place(0, 16 + 16 * units) {
    for sender in 1..=u32(rivals) { street.world.place(sender, rng.below(33)) }
    street.wait()
    second += 1
    expect second <= starts_at + 300
  }
}

test "a large block that can't fit ties up half of the extents, and small ones get the rest" {
  extent_count = each(2..=7)
  var street = cluttered(extent_count)
  expect street.place_within(200 + each(0..10), 2, large) is none
  expect street.free_room() == (extent_count / 2 * 1008, 0)
  expect street.place_within(20, 3, fifty) is not none
}

test "a sender that moves on from a large block isn't left waiting for that one's room" {
  var street = cluttered(each(1, 2, 6))
  expect street.place_within(each(0, 5, 100), 2, large) is none
  expect street.place_within(20, 2, fifty) is not none
}

test "a sender that asked ahead, and then has a large block, isn't given a scrap" {
  var street = cluttered(1)
  street.world.ask_for_room(2)
  expect street.place_within(30, 2, large) is none and street.world.owner_of(0) is none
  street.free(0)
  expect street.place_within(1, 2, large) == 0
}

test "a sender's small blocks get room while its large one waits for kept blocks" {
  var street = cluttered(4), second = 0
  while not street.world.place(2, 1024) and not street.world.place(2, 50) {
    street.wait()
    second += 1
    expect second <= 30
  }

  expect street.world.free_bytes(2) == 944
}

test "a large block is placed though its sender has small ones too, or tries it seldom" (
  extent_count: UpToSix,
  has_small: Bool,
  seed: u32,
) {
  var street = Street.new(extent_count, 8), rng = random.new(seed), second = 0
  street.hold_time = 11 + rng.below(30)
  pause = if has_small { 1 } else { 1 + rng.below(9) }
  while second < 60 or second % pause != 0 or not street.world.place(0, 1024) {
    for sender in (if has_small { 0 } else { 1 })..u32(8) { street.world.place(sender, 16) }
    street.wait()
    second += 1
    expect second <= 60 + 300
  }
}

test "what was set aside for a sender goes to others once it has stopped asking" {
  var street = cluttered(2)
  while street.world.free_bytes(2) == 0 {
    for size in [1024, 50] { expect not street.world.place(2, size) }
    street.wait()
  }

  expect street.unowned_count() == 1

  // Sender 2's own extent would take a recall, and so at least ten seconds.
  street.wait(10)
  expect street.place_within(3, 3, fifty) is not none
}
