// How much of the region stays in use while senders compete for it, and how soon they're served.
// The link is perfect, and a packet takes a second.
import extents { Layout }
import random
import ./watched { Watched }

const unit_size = 1
const extent_size = 64

// The relay's program keeps blocks of this size for a long time, and frees the others at once.
const kept_size = 1

type UpToSix = Int where 1 <= it <= 6
type UpToTwenty = Int where 1 <= it <= 20

// Has a sender fill all of its room, which makes it ask for more.
fn Watched.fill(edit self, sender: Int) -> ignorable Bool {
  var has_placed = false
  while @place(u32(sender), extent_size) { has_placed = true }
  has_placed
}

// The first few senders are busy until their shares have settled, and have all their room free.
fn shared_out(extent_count: Int, resident_count: Int, newcomer_count: Int) -> Watched {
  var world = Watched.new(Layout { extent_count, unit_size }, resident_count + newcomer_count)
  for _ in 0..150 {
    for sender in 0..resident_count { world.fill(sender) }
    world.clear_second()
  }

  world.clear_second()
  expect world.usable_bytes() == extent_count * extent_size
  world
}

test "blocks that are kept for long never put more than half of the extents out of use" (
  residents: UpToSix,
  extents_each: UpToSix,
  newcomers: UpToSix,
  seed: u32,
) {
  extent_count = residents * extents_each
  var world = shared_out(extent_count, residents, newcomers), rng = random.new(seed)

  // Any number of the extents get one block to keep.
  kept_count = rng.below(extent_count + 1)
  for count in 0..kept_count {
    for size in [kept_size, extent_size - kept_size] {
      expect world.place(u32(count % residents), size)
    }
  }

  var served = Set<Int>()
  for _ in 0..400 {
    for sender in 0..residents + newcomers {
      if world.fill(sender) { served.add(sender) }
    }

    world.clear_second(kept_size)
  }

  for _ in 0..5 { world.clear_second(kept_size) }
  world.finish_handovers()
  expect world.usable_bytes() >= extent_count / 2 * (extent_size - kept_size)

  // A few such blocks shut out no newcomer, and once they're freed everyone gets room.
  if kept_count * 2 < extent_count {
    for sender in residents..residents + newcomers { expect served.has(sender) }
  }

  world.expect_recovery()
}

// Everyone was busy at first, so they've all asked for more room. One that's `light` goes on
// placing a small block now and then, which keeps one of its extents from falling idle.
type Neighbors = quiet | light | busy

fn Watched.carry_on(edit self, neighbors: Neighbors, count: Int, edit rng: random.Rng) {
  for sender in 0..count {
    match neighbors {
      :quiet => {}
      :light => @place(u32(sender), 1 + rng.below(8))
      :busy => @fill(sender)
    }
  }

  @clear_second()
}

test "a newcomer's wait doesn't depend on what its neighbors asked for before" (
  residents: UpToTwenty,
  neighbors: Neighbors,
  seed: u32,
) {
  var rng = random.new(seed)
  var world = shared_out(residents + rng.below(residents + 1), residents, 1)
  for _ in 0..12 + rng.below(30) { world.carry_on(neighbors, residents, edit rng) }

  // It takes a request, a recall, a confirmation and a grant. An extent that's in use also takes
  // `idle_after`, a review, and a notice that frees its last block.
  limit = if neighbors == :quiet { 4 } else { 4 + 10 + 2 + 1 }
  var waited = 0
  while not world.place(u32(residents), extent_size) {
    world.carry_on(neighbors, residents, edit rng)
    waited += 1
    expect waited <= limit
  }
}

test "a sender that stays busy soon gets all that its quiet neighbors had" (
  residents: UpToTwenty,
  seed: u32,
) {
  var rng = random.new(seed)
  extent_count = residents + rng.below(residents + 1)
  var world = shared_out(extent_count, residents, 0)
  for _ in 0..12 + rng.below(30) { world.clear_second() }

  // Its extents double at each grant, but it takes only half of those that were recalled for it.
  for _ in 0..60 {
    world.fill(0)
    world.clear_second()
  }

  for extent in 0..extent_count { expect world.owner_of(extent) == 0 }
}
