// One program that runs several relays, and takes a block to the wrong one.
import extents { Block, Layout, Relay, Sender }
import sim
import tasks

const start = MonotonicTime.distant_past()

// Has a new sender with id 1 place a block at the start of the region.
fn first_block(edit relay: Relay, layout: Layout, bytes: [u8]) -> Block {
  var sender = Sender.new(1, layout), packet = List<u8>()
  relay.admit(1)
  sender.ask_for_room()
  expect sender.next_packet(start, edit packet) and relay.receive(packet, start) is none
  expect relay.next_packet(start, edit packet) == 1
  sender.receive(packet, start)
  expect sender.place(bytes) == 0 and sender.next_packet(start, edit packet)
  relay.receive(packet, start) else panic("the packet has a block")
}

type Use = read | free

fn Use.apply(self, edit relay: Relay, take block: Block) {
  match self {
    :read => _ = relay.read(block)
    :free => relay.free(block, start)
  }
}

fn panics(f: concurrent fn()) -> Bool {
  sim.allow_panics(1)
  tasks.isolated(f: f) catch stop { return stop.reason is :panic }
  false
}

test "one relay's block can't be read or freed at another" {
  use = each(Use.all)
  expect panics(() => {
    layout = Layout { extent_count: 4, unit_size: 16 }
    var a = Relay.new(layout), b = Relay.new(layout)
    apple = first_block(edit a, layout, "apple")
    _berry = first_block(edit b, layout, "berry")
    use.apply(edit b, apple)
  })
}

test "each block is read and freed as usual at its own relay" {
  layout = Layout { extent_count: 4, unit_size: 16 }
  var a = Relay.new(layout), b = Relay.new(layout)
  apple = first_block(edit a, layout, "apple")
  berry = first_block(edit b, layout, "berry")
  expect a.read(apple) == "apple".bytes and b.read(berry) == "berry".bytes
  a.free(apple, start)
  b.free(berry, start)
}
