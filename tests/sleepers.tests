// Senders that have fallen silent with extents, while a newcomer waits for room.
import extents { Cap, SenderId }
import random
import ./street { Street }
import ./watched { Transmission }

const newcomer: SenderId = 0
const answerer: SenderId = 1
const first_sleeper: SenderId = 2

fn involves_sleeper(packet: Transmission) -> Bool { packet.sender >= first_sleeper }

// Each sleeper has one extent, and a sender that answers has the rest. All of them are idle.
fn asleep(extent_count: Int, sleeper_count: Int) -> Street {
  var street = Street.new(extent_count, first_sleeper + sleeper_count, ticks_per_second: 4)
  for sleeper in first_sleeper..first_sleeper + u32(sleeper_count) {
    street.world.set_cap(sleeper, 1)
    expect not street.world.place(sleeper, 50)
  }

  street.wait()
  for sleeper in first_sleeper..first_sleeper + u32(sleeper_count) {
    expect street.world.place(sleeper, 50)
  }

  street.wait(2)
  street.free_all()
  street.wait(2)
  street.world.set_cap(answerer, Cap(extent_count - sleeper_count))
  while street.world.held_count() < extent_count - sleeper_count {
    while street.world.place(answerer, 1024) {}
    street.wait_without(1, involves_sleeper)
  }

  street.free_all()
  street.wait_without(60, involves_sleeper)
  street
}

// These are the waits that README.md gives.
test "sleepers don't keep a newcomer waiting for long, and they keep their extents" {
  set_time_limit(120s)
  (extent_count, sleeper_count, limit) = each((16, 8, 31), (1024, 300, 81))
  var street = asleep(extent_count, sleeper_count)
  before = street.world.owners()
  expect street.seconds_to_place(newcomer, 50, involves_sleeper) <= limit
  for extent, owner in before {
    expect owner == answerer or street.world.owner_of(extent) == owner
  }
}

test "with nobody asleep, just one extent is recalled for a newcomer's block" {
  var street = asleep(16, 0)
  expect street.seconds_to_place(newcomer, 50, involves_sleeper) < 5
  street.wait(60)
  expect street.recalled_count() == 1
}

// Every extent has a kept block, so none that's recalled has room for the large one.
test "no more is recalled for a sender whose recalls are answered, though it goes on waiting" {
  var street = Street.new(16, 9, ticks_per_second: 4)
  for sender in 1..u32(9) {
    street.world.set_cap(sender, 2)
    expect street.try_for(10, sender, 600) == 2
  }

  for round in 1..=6 {
    expect street.try_for(if round == 1 { 15 } else { 10 }, newcomer) == 0
    expect street.recalled_count() == round
  }
}

test "however many senders are tried, at most half of the extents are recalled to be cleared" {
  var street = Street.new(20, 22, ticks_per_second: 4)
  for sleeper in first_sleeper..22 {
    street.world.set_cap(sleeper, 1)
    expect street.try_for(3, sleeper, 600) == 1
  }

  expect street.seconds_to_place(newcomer, 1024, involves_sleeper) == 300
  street.wait(5)
  expect street.unowned_count() == 10
}

type Sleepers = Int where 0 <= it <= 40
type Few = Int where 1 <= it <= 3

// Each extent has had one block, which leaves room for a newcomer's. Some of those are kept.
test "a newcomer's wait grows by only ten seconds each time that the sleepers double" (
  sleeper_count: Sleepers,
  extents_each: Few,
  newcomer_count: Few,
  seed: u32,
) {
  set_time_limit(120s)
  first_newcomer = first_sleeper + u32(sleeper_count)
  extent_count = sleeper_count * extents_each + 2 * newcomer_count
  var street = Street.new(extent_count, first_newcomer + newcomer_count, ticks_per_second: 4)
  for sender in answerer..first_newcomer {
    street.world.set_cap(sender, if sender == answerer { 2 * newcomer_count } else { extents_each })
  }

  while street.world.held_count() < extent_count {
    for sender in answerer..first_newcomer { street.world.place(sender, 600) }
    street.wait()
  }

  var rng = random.new(seed)
  kept_share = rng.below(3)
  for extent in 0..extent_count {
    is_kept = rng.below(2) < kept_share
    if not is_kept { street.free(extent * 1024) }
  }

  street.wait(20)
  var waiting = List.filled_by(newcomer_count, i => first_newcomer + u32(i))
  for _ in 0..10 * (sleeper_count + 1).bit_width() + 15 {
    waiting.retain(sender => not street.world.place(sender, 50))
    street.wait_without(1, packet => first_sleeper <= packet.sender < first_newcomer)
  }

  expect waiting == []
  for sleeper in first_sleeper..first_newcomer {
    expect street.world.extents_of(sleeper) == extents_each
  }
}
