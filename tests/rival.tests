// A forger that competes with honest senders for the relay's extents. It knows the protocol, so
// most of its packets get past the header. But it gives extents up whenever it likes, and goes for
// long stretches without confirming anything, so that the relay's notices to it wait for room.
import extents { Cap, Layout, SenderId }
import random
import ./watched { Watched }
import ./wire { Kind }

const neighbor_count = 2

type Rivalry {
  world: Watched,
  layout: Layout,
  rng: random.Rng,
  forger: SenderId,
  next_number: Size = 0,
  heard: Size = 0,      // How many notices the relay has sent the forger.
  confirmed: Size = 0,  // How many of those the forger has owned up to.
  last_owners: List<SenderId?>,
  units: Set<Int> = Set(),  // Those that it has been handed, and hasn't used or handed back.

  // How far the run got, so that a test can't pass by never reaching what it's for.
  extents_won_back: Int = 0,
  forgeries_on_full_link: Int = 0,
}

fn Rivalry.new(extent_count: Int, seed: Int) -> Rivalry {
  layout = Layout { extent_count, unit_size: 2 }
  var world = Watched.new(layout, neighbor_count)
  forger = world.admit_forger()
  last_owners = List<SenderId?>.filled(extent_count, none)
  Rivalry { world, layout, rng: random.new(seed), forger, last_owners }
}

fn Rivalry.forge(edit self, kind: Kind, numbers: [Int], payload: [u8] = []) {
  bytes = wire.packet(kind, [@forger, @confirmed, 0, @next_number].list() + numbers, payload)
  if @heard - @confirmed == 8 { @forgeries_on_full_link += 1 }
  if not @world.deliver_forgery(@forger, bytes) { return }
  @next_number += 1
  if kind == :given_up {
    for unit in wire.units_in(bytes) { @units.swap_remove(unit) }
  }

  for block in @world.held {
    first = block.offset / @layout.unit_size
    for unit in first..first + (@layout.units_for(block.size) else panic("it was stored")) {
      @units.swap_remove(unit)
    }
  }
}

// The relay takes an extent back only with just the units that are left in it.
fn Rivalry.give_up(edit self, extent: Int) {
  left = @units.keys().filter(unit => unit / 64 == extent).sorted()
  if left.is_empty() {
    @forge(:given_up_full, [extent * 64, 64])
  } else {
    @forge(:given_up, wire.ranges_of(left))
  }
}

fn Rivalry.misbehave(edit self) {
  extent = @rng.below(@layout.extent_count)
  match @rng.below(10) {
    0..=2 => {
      most = 1 + @rng.below(64)
      @forge(if @rng.below(4) == 0 { :revision } else { :request }, [
        @layout.extent_count,
        @layout.unit_size,
        1 + @rng.below(most),
        most,
      ])
    }
    3..=5 => @give_up(extent)
    6 => @forge(if @rng.chance(0.5) { :given_up } else { :given_up_full }, [extent * 64, 64])
    7 => @forge(:given_up, [extent * 64 + @rng.below(2), 64 * @rng.below(3) + @rng.below(2)])
    8 => @forge(:block, [extent * 64 + @rng.below(70)], @rng.bytes(@rng.below(20)))
    else => @forge(Kind.all[@rng.below(Kind.all.size)], [], @rng.bytes(@rng.below(4)))
  }
}

// The receipt may have gaps, or confirm notices that were never sent.
fn Rivalry.confirm(edit self) {
  floor = @confirmed + @rng.below(@heard - @confirmed + 2)
  above = if @rng.below(4) == 0 { 2 * @rng.below(8) } else { 0 }
  is_possible = floor + u64(above).bit_width() <= @heard
  receipt = wire.packet(:sender_receipt, [@forger, floor, above])
  expect @world.deliver_forgery(@forger, receipt) == is_possible
  if is_possible { @confirmed = floor }
}

// Lets four seconds pass, in which the honest senders' packets all get through.
fn Rivalry.tick(edit self) {
  @world.now += 4s
  while @world.held_count() > 0 and @rng.below(4) > 0 { @world.free(0) }
  for packet in @world.transmit() {
    if packet.sender != @forger {
      @world.deliver(packet)
    } else if wire.number_of(packet.bytes) is some(number) {
      if number < @heard { continue }
      @heard = number + 1
      if wire.kind_of(packet.bytes) is :granted | :freed {
        @units.extend(wire.units_in(packet.bytes))
      }
    }
  }

  for extent in 0..@layout.extent_count {
    owner = @world.owner_of(extent) else continue
    if owner == @forger and (@last_owners[extent] else owner) != owner { @extents_won_back += 1 }
    @last_owners[extent] = owner
  }
}

// The forger confirms notices in only the last 30 of every 150 rounds.
fn Rivalry.play(edit self, round: Int) {
  for _ in 0..4 { @misbehave() }
  if round % 150 >= 120 { @confirm() }
  @world.place(u32(@rng.below(neighbor_count)), @rng.below(129))
  @tick()
}

test "a forger that competes for extents can't crash the relay, or harm a neighbor" (seed: u32) {
  set_time_limit(120s)
  for extent_count in [1, 2, 5] {
    var run = Rivalry.new(extent_count, seed)
    for round in 0..900 { run.play(round) }
    expect run.extents_won_back > 5 and run.forgeries_on_full_link > 500

    // A forger that confirms nothing may sit on the only extent for most of the run.
    expect run.world.placed_count > 20
  }
}

test "a forger can't get past its cap, even one that changes while its link is full" (seed: u32) {
  set_time_limit(120s)
  var run = Rivalry.new(5, seed)
  for round in 0..900 {
    if round % 10 == 0 { run.world.set_cap(run.forger, Cap.of(run.rng.below(4))) }
    run.play(round)
  }

  expect run.extents_won_back > 5 and run.forgeries_on_full_link > 500
}
