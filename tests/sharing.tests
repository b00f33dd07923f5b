// How much of the region stays in use while senders compete for it, over a perfect link.
import extents { Layout }
import random
import ./watched { Watched }

const unit_size = 1
const extent_size = 64

// The relay's program keeps blocks of this size for a long time, and frees the others at once.
const kept_size = 1

type UpToSix = Int where 1 <= it <= 6

// Has a sender fill all of its room, which makes it ask for more.
fn Watched.fill(edit self, sender: Int) -> ignorable Bool {
  var has_placed = false
  while @place(u32(sender), extent_size) { has_placed = true }
  has_placed
}

// The first few senders are busy until their shares have settled, and have all their room free.
fn shared_out(extent_count: Int, resident_count: Int, newcomer_count: Int) -> Watched {
  var world = Watched.new(Layout { extent_count, unit_size }, resident_count + newcomer_count)
  for _ in 0..150 {
    for sender in 0..resident_count { world.fill(sender) }
    world.clear_second()
  }

  world.clear_second()
  expect world.usable_bytes() == extent_count * extent_size
  world
}

test "blocks that are kept for long never put more than half of the extents out of use" (
  residents: UpToSix,
  extents_each: UpToSix,
  newcomers: UpToSix,
  seed: u32,
) {
  extent_count = residents * extents_each
  var world = shared_out(extent_count, residents, newcomers), rng = random.new(seed)

  // Any number of the extents get one block to keep.
  kept_count = rng.below(extent_count + 1)
  for count in 0..kept_count {
    for size in [kept_size, extent_size - kept_size] {
      expect world.place(u32(count % residents), size)
    }
  }

  var served = Set<Int>()
  for _ in 0..400 {
    for sender in 0..residents + newcomers {
      if world.fill(sender) { served.add(sender) }
    }

    world.clear_second(kept_size)
  }

  for _ in 0..5 { world.clear_second(kept_size) }
  expect world.usable_bytes() >= extent_count / 2 * (extent_size - kept_size)

  // A few such blocks shut out no newcomer, and once they're freed everyone gets room.
  if kept_count * 2 < extent_count {
    for sender in residents..residents + newcomers { expect served.has(sender) }
  }

  world.expect_recovery()
}
