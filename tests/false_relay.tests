// A forged relay that grants, frees and recalls at random, and goes for long stretches without
// confirming anything, so that the sender's own notices wait for room.
import extents { Layout, Sender }
import random
import ./wire { Kind }

const layout = Layout { extent_count: 3, unit_size: 1 }
const start = MonotonicTime.distant_past()

type Deception {
  sender: Sender = Sender.new(1, layout),
  rng: random.Rng,
  next_number: Size = 0,
  heard: Size = 0,      // How many packets the sender has sent.
  confirmed: Size = 0,  // How many of those the forger has owned up to.

  // The bytes that an accepted notice has handed to the sender, and that it hasn't used since.
  is_offered: List<Bool> = List.filled(layout.region_size(), false),

  // How far the run got, so that a test can't pass by never reaching what it's for.
  placed_count: Int = 0,
  recalls_on_full_link: Int = 0,
}

fn Deception.forge(edit self, kind: Kind, first: Int, count: Int) {
  before = @sender.free_bytes()
  notice = wire.packet(kind, [1, @confirmed, 0, @next_number, first, count])
  @sender.receive(notice, start) catch _ {
    expect @sender.free_bytes() == before
    return
  }

  @next_number += 1
  if kind != :recalled { @is_offered[first..first + count].fill(true) }
  if kind == :recalled and @heard - @confirmed == 64 { @recalls_on_full_link += 1 }
}

fn Deception.take_step(edit self) {
  extent = @rng.below(layout.extent_count)
  match @rng.below(8) {
    0 | 1 => @forge(:granted, extent * 64, 64 * (1 + @rng.below(2)))
    2 => @forge(:recalled, extent * 64, 64 * (1 + @rng.below(2)))
    3..=5 => {
      used = @is_offered[extent * 64..].find(false) else 0
      @forge(:freed, extent * 64 + used, 1 + @rng.below(2))
    }
    else => {
      offset = @sender.place("x") catch _ { return }
      expect replace(edit @is_offered[offset], false)
      @placed_count += 1
    }
  }
}

fn Deception.listen(edit self) {
  var packet = List<u8>()
  while @sender.next_packet(start, edit packet) {
    if wire.number_of(packet) is some(number) { @heard = max(@heard, number + 1) }
  }
}

test "a forged relay that seldom confirms can't crash a sender, or make it reuse a byte" (
  seed: u32,
) {
  var run = Deception { rng: random.new(seed) }
  for step in 0..8000 {
    run.take_step()
    run.listen()
    if step % 800 == 799 {
      run.confirmed = run.heard
      run.sender.receive(wire.packet(:relay_receipt, [1, run.confirmed, 0]), start)
    }
  }

  expect run.placed_count > 100 and run.recalls_on_full_link > 5
}
