// One program that runs several relays, and takes a block to the wrong one.
import extents { Block, Layout, Relay, Sender }
import sim
import tasks

const start = MonotonicTime.distant_past()

// Has a new sender with id 1 place a block at the start of the region.
fn first_block(edit relay: Relay, layout: Layout, bytes: [u8]) -> Block {
  var sender = Sender.new(1, layout), packet = List<u8>()
  relay.admit(1)
  sender.ask_for_room()
  expect sender.next_packet(start, edit packet) and relay.receive(packet, start) is none
  expect relay.next_packet(start, edit packet) == 1
  sender.receive(packet, start)
  expect sender.place(bytes) == 0 and sender.next_packet(start, edit packet)
  relay.receive(packet, start) else panic("the packet has a block")
}

type Use = read | free

fn Use.apply(self, edit relay: Relay, take block: Block) {
  match self {
    :read => _ = relay.read(block)
    :free => relay.free(block, start)
  }
}

fn panics(f: concurrent fn()) -> Bool {
  sim.allow_panics(1)
  tasks.isolated(f: f) catch stop { return stop.reason is :panic }
  false
}

test "one relay's block can't be read or freed at another" {
  use = each(Use.all)
  expect panics(() => {
    layout = Layout { extent_count: 4, unit_size: 16 }
    var a = Relay.new(layout), b = Relay.new(layout)
    apple = first_block(edit a, layout, "apple")
    _berry = first_block(edit b, layout, "berry")
    use.apply(edit b, apple)
  })
}

test "each block is read and freed as usual at its own relay" {
  layout = Layout { extent_count: 4, unit_size: 16 }
  var a = Relay.new(layout), b = Relay.new(layout)
  apple = first_block(edit a, layout, "apple")
  berry = first_block(edit b, layout, "berry")
  expect a.read(apple) == "apple".bytes and b.read(berry) == "berry".bytes
  a.free(apple, start)
  b.free(berry, start)
}

type Few = Int where 1 <= it <= 3
data Setup { extent_count: Few, unit_size: Few, block_size: Few }

// Makes a relay for each setup, with a block at offset 0, and takes one's block to another.
fn use_across(setups: [Setup], from: Size, to: Size, use: Use, is_replaced: Bool) {
  var relays = List<Relay>(), blocks = List<Block>()
  for index, setup in setups {
    layout = Layout { extent_count: setup.extent_count, unit_size: setup.unit_size }
    var relay = Relay.new(layout)
    blocks.push(first_block(edit relay, layout, "x".repeat(setup.block_size)))
    if is_replaced and index == to {
      relay = Relay.new(layout)
      _successor = first_block(edit relay, layout, "x".repeat(setup.block_size))
    }

    relays.push(relay)
  }

  use.apply(edit relays[to], blocks.remove(from))
}

test "a block can be used at just the relay that received it" (first: Setup, second: Setup) {
  setups = [first, second, first]
  for (from, to) in [(0, 0), (0, 1), (1, 0), (0, 2), (2, 0)] {
    for use in Use.all {
      for is_replaced in [false, true] {
        is_foreign = from != to or is_replaced
        expect panics(() => use_across(setups, from, to, use, is_replaced)) == is_foreign
      }
    }
  }
}
