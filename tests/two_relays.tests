// One program that runs several relays, and takes a block to the wrong one.
import extents { Block, Layout, Relay, Sender }
import sim
import tasks
import ./by_hand { first_block, start }

// Makes a relay that holds one block, from sender 1.
fn relay_with(layout: Layout, bytes: [u8]) -> (Relay, Block) {
  var relay = Relay.new(layout), sender = Sender.new(1, layout)
  relay.admit(1)
  block = first_block(edit relay, edit sender, bytes)
  (relay, block)
}

type Use = read | free

fn Use.apply(self, edit relay: Relay, take block: Block) {
  match self {
    :read => _ = relay.read(block)
    :free => relay.free(block, start)
  }
}

fn panics(f: concurrent fn()) -> Bool {
  sim.allow_panics(1)
  tasks.isolated(f: f) catch stop { return stop.reason is :panic }
  false
}

test "one relay's block can't be read or freed at another" {
  use = each(Use.all)
  expect panics(() => {
    layout = Layout { extent_count: 4, unit_size: 16 }
    (_a, apple) = relay_with(layout, "apple")
    var (b, _berry) = relay_with(layout, "berry")
    use.apply(edit b, apple)
  })
}

test "each block is read and freed as usual at its own relay" {
  layout = Layout { extent_count: 4, unit_size: 16 }
  var (a, apple) = relay_with(layout, "apple")
  var (b, berry) = relay_with(layout, "berry")
  expect a.read(apple) == "apple".bytes and b.read(berry) == "berry".bytes
  a.free(apple, start)
  b.free(berry, start)
}

type Few = Int where 1 <= it <= 3
data Setup { extent_count: Few, unit_size: Few, block_size: Few }

// Makes a relay for each setup, with a block at offset 0, and takes one's block to another.
fn use_across(setups: [Setup], from: Size, to: Size, use: Use, is_replaced: Bool) {
  var relays = List<Relay>(), blocks = List<Block>()
  for index, setup in setups {
    layout = Layout { extent_count: setup.extent_count, unit_size: setup.unit_size }
    bytes = "x".repeat(setup.block_size)
    (relay, block) = relay_with(layout, bytes)
    blocks.push(block)
    relays.push(if is_replaced and index == to { relay_with(layout, bytes).0 } else { relay })
  }

  use.apply(edit relays[to], blocks.remove(from))
}

test "a block can be used at just the relay that received it" (first: Setup, second: Setup) {
  setups = [first, second, first]
  for (from, to) in [(0, 0), (0, 1), (1, 0), (0, 2), (2, 0)] {
    for use in Use.all {
      for is_replaced in [false, true] {
        is_foreign = from != to or is_replaced
        expect panics(() => use_across(setups, from, to, use, is_replaced)) == is_foreign
      }
    }
  }
}
