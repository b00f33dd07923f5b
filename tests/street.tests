// A watched relay whose packets take a tick, and whose program keeps each block for a set time.
import extents { Layout, Life, SenderId }
import ./watched { Transmission, Watched }
import ./wire

pub const forever = 1_000_000

// A small block, and one that takes a whole extent.
pub const fifty = "f".repeat(50)
pub const large = "l".repeat(1024)

// Its extents have 1 KB.
pub type Street {
  pub world: Watched,
  pub hold_time: Int = forever,  // In seconds, for the blocks that arrive from now on.
  pub readonly log: List<Transmission> = [],
  ticks_per_second: Int,
  tick: Int = 0,
  free_at: Map<Int, Int> = Map(),  // By offset.
}

pub fn Street.new(extent_count: Int, sender_count: Size, ticks_per_second: Int = 1) -> Street {
  world = Watched.new(Layout { extent_count, unit_size: 16 }, sender_count)
  Street { world, ticks_per_second }
}

// Lets a tick pass, and returns the packets that were transmitted in it but not delivered.
pub fn Street.tick_without(edit self, is_withheld: fn(Transmission) -> Bool) -> List<Transmission> {
  @tick += 1
  @world.now += 1s / @ticks_per_second
  var withheld = List<Transmission>()
  for packet in @world.transmit() {
    @log.push(packet)
    if is_withheld(packet) { withheld.push(packet) } else { @world.deliver(packet) }
  }

  for position in reverse 0..@world.held_count() {
    offset = @world.held[position].offset
    free_at = @free_at.get_or_insert(offset, @tick + @hold_time * @ticks_per_second)
    if free_at <= @tick { @free(offset) }
  }

  withheld
}

pub fn Street.wait_without(edit self, seconds: Int, is_lost: fn(Transmission) -> Bool) {
  for _ in 0..seconds * @ticks_per_second { _ = @tick_without(is_lost) }
}

pub fn Street.wait(edit self, seconds: Int = 1) { @wait_without(seconds, _ => false) }

pub fn Street.restart_relay(edit self, step: Life = 1) {
  @world.restart_relay(step)
  @free_at.clear()
}

pub fn Street.free(edit self, offset: Int) {
  @world.free(@world.held.find_where(block => block.offset == offset) else panic("it's held"))
  @free_at.swap_remove(offset)
}

pub fn Street.free_all(edit self) {
  for offset in @world.held.map(block => block.offset) { @free(offset) }
}

// Has a sender try a block each second, and returns its offset unless that takes too long.
pub fn Street.place_within(edit self, seconds: Int, sender: SenderId, bytes: [u8]) -> Size? {
  for _ in 0..seconds {
    if @world.place_bytes(sender, bytes) is some(offset) { return offset }
    @wait()
  }

  @world.place_bytes(sender, bytes)
}

// Has a sender try a block each second, and returns how many that takes, up to five minutes.
pub fn Street.seconds_to_place(
  edit self,
  sender: SenderId,
  size: Size,
  is_lost: fn(Transmission) -> Bool,
) -> Int {
  var seconds = 0
  while not @world.place(sender, size) and seconds < 300 {
    @wait_without(1, is_lost)
    seconds += 1
  }

  seconds
}

// Has a sender try a block each second, and returns how many it placed.
pub fn Street.try_for(edit self, seconds: Int, sender: SenderId, size: Size = 1024) -> Int {
  var placed = 0
  for _ in 0..seconds {
    placed += Int(@world.place(sender, size))
    @wait()
  }

  placed
}

// Has a sender try a large block and then a small one each second, until it places either.
pub fn Street.try_both(edit self, seconds: Int, sender: SenderId) -> Size? {
  for _ in 0..seconds {
    for bytes in [large, fifty] {
      if @world.place_bytes(sender, bytes) is some(offset) { return offset }
    }

    @wait()
  }

  none
}

// Has a sender come to own every extent, and fill the first few with a block each that's kept
// forever. All the rest of its room is free.
pub fn Street.settle_in(edit self, sender: SenderId, extent_count: Int, kept_sizes: [Int]) {
  hold_time = replace(edit @hold_time, 0)
  while @world.free_bytes(sender) < extent_count * 1024 {
    while @world.place(sender, 1024) {}
    @wait(3)
  }

  @hold_time = forever
  for extent, size in kept_sizes {
    expect @world.place_bytes(sender, "k".repeat(size)) == extent * 1024
    if size <= 1008 { expect @world.place(sender, 1024 - size.round_up(16)) }
    @wait(2)
  }

  for extent, size in kept_sizes {
    if size <= 1008 { @free(extent * 1024 + size.round_up(16)) }
  }

  @hold_time = hold_time
  @wait(2)
}

// How many extents are spare or set aside.
pub fn Street.unowned_count(self) -> Int { @world.owners().count(owner => owner is none) }

// How many extents the relay's recalls have named.
pub fn Street.recalled_count(self) -> Int {
  recalls = @log.filter(packet => wire.kind_of(packet.bytes) == :recalled)
  recalls.sum(packet => wire.units_in(packet.bytes).size) / 64
}

// The rest of this file has streets that tests start from.

// There's one extent, and the relay keeps the block that sender 1 has placed at its start.
pub fn keeping_one(sender_count: Size = 3) -> Street {
  var street = Street.new(1, sender_count)
  expect street.place_within(5, 1, "keep") == 0
  street.wait(2)
  street
}

// Sender 2's large block has the only extent set aside, around sender 1's "keep". That keeps sender
// 3's small one waiting.
pub fn held_up_by_a_large_block() -> Street {
  var street = keeping_one(4)
  expect street.place_within(30, 2, large) is none and street.world.owner_of(0) is none
  for _ in 0..60 {
    expect not street.world.place(2, 1024) and not street.world.place(3, 50)
    street.wait()
  }

  street
}

// Sender 1 has every extent, with a small block kept in each.
pub fn cluttered(extent_count: Int) -> Street {
  var street = Street.new(extent_count, 4)
  street.settle_in(1, extent_count, List.filled(extent_count, 16))
  street
}

// Each extent holds one block at its start, from sender 1, who has left.
pub fn littered(kept_sizes: [Int], ticks_per_second: Int = 1) -> Street {
  var street = Street.new(kept_sizes.size, 4, ticks_per_second)
  street.settle_in(1, kept_sizes.size, kept_sizes)
  street.world.leave(1)
  street.wait(5)
  expect street.unowned_count() == kept_sizes.size
  street
}
