// Senders that were set up with another Layout than the relay's.
import extents { Layout, Relay, Sender, SenderId }

data Arrival { second: Int, sender: SenderId, offset: Int }

// What the relay's program sees of a run.
data Outcome {
  arrivals: List<Arrival> = [],
  owners: List<SenderId?> = [],  // Every extent's, after each second.
  refusals: Map<SenderId, Int> = Map(),
}

// Each sender tries some blocks every second for a minute, and they're freed as they arrive. Those
// with another layout than the relay's have to be refused, and get no room.
fn run(layout: Layout, setups: [(SenderId, Layout)], sizes: [Int]) -> Outcome {
  var relay = Relay.new(layout), senders = setups.map(((id, own)) => Sender.new(id, own))
  var outcome = Outcome {}, packet = List<u8>()
  for (id, _) in setups { relay.admit(id) }
  for second in 0..60 {
    now = MonotonicTime.distant_past() + second * 1s
    for index, (id, own) in setups {
      for size in sizes {
        if own == layout {
          _ = senders[index].place("x".repeat(size)) catch _ { 0 }
        } else {
          expect senders[index].place("x".repeat(size)) fails :no_room
        }
      }

      while senders[index].next_packet(now, edit packet) {
        arrival = relay.receive(packet, now) catch e {
          expect own != layout and e == :wrong_layout
          outcome.refusals.increment(id)
          continue
        }

        expect own == layout
        if take arrival is some(block) {
          outcome.arrivals.push(Arrival { second, sender: block.sender, offset: block.offset })
          relay.free(block, now)
        }
      }
    }

    while relay.next_packet(now, edit packet) is some(to) {
      senders[setups.find_where(setup => setup.0 == to) else panic("it's for a sender")].receive(
        packet, now,
      )
    }

    for extent in 0..layout.extent_count { outcome.owners.push(relay.owner_of(extent)) }
  }

  outcome
}

test "senders with other unit sizes or extent counts are refused, and their neighbor isn't" {
  layout = Layout { extent_count: 16, unit_size: 16 }
  setups: List<(SenderId, Layout)> = [
    (1, Layout { ..layout, unit_size: 32 }),
    (2, Layout { ..layout, extent_count: 8 }),
    (3, layout),
  ]
  together = run(layout, setups, [100])
  alone = run(layout, setups[2..], [100])

  // A request is repeated every two seconds.
  expect together.refusals == Map<SenderId, Int>.of_pairs([(1, 30), (2, 30)])
  expect together.owners == alone.owners and together.arrivals == alone.arrivals
  expect alone.arrivals.size == 59
}

type Few = Int where 1 <= it <= 4
type BlockSize = Int where 0 <= it <= 64

test "a sender with any other Layout gets nothing, and costs its neighbors nothing" (
  shape: (Few, Few),
  other: Layout,
  size: BlockSize,
  more_sizes: List<BlockSize>,
) {
  layout = Layout { extent_count: shape.0, unit_size: shape.1 }
  sizes = [size].list() + more_sizes.first_items(3)
  alone = run(layout, [(2, layout), (3, layout)], sizes)
  expect alone.arrivals.size > 0

  // A sender takes memory for each extent, so the drawn count is kept small.
  extent_count = other.extent_count % 300 + 1
  for own in [
    Layout { ..layout, extent_count },
    Layout { ..layout, unit_size: other.unit_size },
    Layout { ..other, extent_count },
    Layout { extent_count: shape.1, unit_size: shape.0 },
  ] {
    if own == layout { continue }
    together = run(layout, [(1, own), (2, layout), (3, layout)], sizes)
    expect together.refusals.get(1) == 30
    expect together.owners == alone.owners and together.arrivals == alone.arrivals
  }
}
