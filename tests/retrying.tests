// How often a program has to try again after `:no_room`.
import extents { SenderId }
import random
import ./street { Street }

// A program with one block to place. It tries again after each pause, or with none, only when its
// `free_bytes` rises.
type Retrier {
  sender: SenderId,
  size: Size,
  pause: Duration?,
  is_placed: Bool = false,
  tried_at: MonotonicTime? = none,
  free_bytes: Size = 0,
}

fn Retrier.look(edit self, edit street: Street) {
  now = street.world.now
  has_risen = street.world.free_bytes(@sender) > @free_bytes
  is_due = if @tried_at is some(tried_at) {
    if @pause is some(pause) { now >= tried_at + pause } else { has_risen }
  } else {
    true
  }

  if is_due and not @is_placed {
    @is_placed = street.world.place(@sender, @size)
    @tried_at = now
  }

  @free_bytes = street.world.free_bytes(@sender)
}

test "a sender that seldom has a block places each one beside a busy neighbor" {
  pause = each(none, some(5s))
  var street = Street.new(16, 3, ticks_per_second: 4)
  street.hold_time = 20
  for minute in 0..=20 {
    var retrier = Retrier { sender: 2, size: 50, pause, is_placed: minute == 0 }
    for tick in 0..240 {
      if tick % 4 == 0 { street.world.place(1, 1024) }
      retrier.look(edit street)
      _ = street.tick_without(_ => false)
      if street.world.held.first_where(block => block.sender == 2)?.offset is some(offset) {
        street.free(offset)
      }
    }

    expect retrier.is_placed
  }
}

test "a sender that waits for its free bytes to rise gets room, though it's turned down" {
  var street = Street.new(1, 3, ticks_per_second: 4)
  expect street.place_within(5, 1, "keep") == 0
  var retrier = Retrier { sender: 1, size: 1024, pause: none }
  retrier.look(edit street)

  // Its only extent is recalled for a newcomer, which ends its request.
  street.wait(10)
  expect street.place_within(20, 2, "new") == 16
  street.wait()
  for offset in [0, 16] { street.free(offset) }
  for _ in 0..60 {
    retrier.look(edit street)
    street.wait()
  }

  expect retrier.is_placed
}

type Few = Int where 1 <= it <= 5

// Sender 0 is busy. Each of the others has a new block a while after it has placed its last.
test "every block is placed if it's tried when free bytes rise, or twice in `idle_after`" (
  extent_count: Few,
  sender_count: Few,
  seed: u32,
) {
  set_time_limit(120s)
  var street = Street.new(extent_count, 1 + sender_count, ticks_per_second: 2)
  var rng = random.new(seed), retriers = Map<SenderId, Retrier>()
  street.hold_time = rng.below(40)
  loss = rng.below(3)
  for tick in 0..1600 {
    if tick % 2 == 0 { street.world.place(0, rng.below(1025)) }
    sender = u32(1 + rng.below(20 * sender_count))
    if tick < 400 and sender <= u32(sender_count) and not retriers.has(sender) {
      pause = if rng.chance(0.7) { none } else { some(500ms * (1 + rng.below(10))) }
      retriers[sender] = Retrier { sender, size: rng.below(1025), pause }
    }

    var due = street.tick_without(_ => true)
    rng.shuffle(edit due)
    for _, edit retrier in retriers { retrier.look(edit street) }
    for packet in due {
      if rng.below(5) < loss { continue }
      street.world.deliver(packet)
      if edit retriers.get(packet.sender) is some(retrier) { retrier.look(edit street) }
    }

    retriers.retain((_, retrier) => not retrier.is_placed)
  }

  expect retriers.is_empty()
}
