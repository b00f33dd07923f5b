import extents { Cap, Layout }
import random
import ../lossy { Channel, Conditions }
import ./watched { Transmission, Watched }

type Who = u32 where it < 3
type FewExtents = Int where 1 <= it <= 4

// A number picks one of the packets or blocks that there are.
type Step =
  | place(Who, u8)
  | free(u8)
  | wait(u8)
  | deliver(u8)
  | lose(u8)
  | repeat_old(u8)
  | deliver_all

type Run {
  world: Watched,
  copies: Int,
  in_flight: List<Transmission> = [],
  log: List<Transmission> = [],
}

fn Run.new(extent_count: FewExtents, copies: Int) -> Run {
  Run { world: Watched.new(Layout { extent_count, unit_size: 3 }, 3), copies }
}

fn Run.deliver(edit self, packet: Transmission) {
  for _ in 0..@copies { @world.deliver(packet) }
}

fn Run.take_step(edit self, step: Step) {
  match step {
    :place(sender, size) => @world.place(sender, size)
    :free(pick) => if @world.held_count() > 0 { @world.free(Int(pick) % @world.held_count()) }
    :wait(tenths) => @world.now += Int(tenths) * 100ms
    :deliver(pick) => if not @in_flight.is_empty() {
      packet = @in_flight.remove(Int(pick) % @in_flight.size)
      @deliver(packet)
    }
    :lose(pick) => if not @in_flight.is_empty() { @in_flight.remove(Int(pick) % @in_flight.size) }
    :repeat_old(pick) => if not @log.is_empty() { @deliver(@log[Int(pick) * @log.size / 256]) }
    :deliver_all => for packet in @in_flight.take() { @deliver(packet) }
  }

  due = @world.transmit()
  @in_flight.extend(due)
  @log.extend(due)
}

// Generated lists are short, so each is played several times to reach recalls and second grants.
const replays = 6

test "the rules hold whatever happens to the packets" (extents: FewExtents, steps: List<Step>) {
  var run = Run.new(extents, 1)
  for step in steps.repeat(replays) { run.take_step(step) }
  run.world.expect_recovery()
}

test "a run is the same if every packet is received twice" (
  extents: FewExtents,
  steps: List<Step>,
) {
  var once = Run.new(extents, 1), twice = Run.new(extents, 2)
  for step in steps.repeat(replays) {
    once.take_step(step)
    twice.take_step(step)
  }

  expect once.log == twice.log and once.world.held_count() == twice.world.held_count()
}

// A life rises by one more than the number.
type Upheaval = restart(Who, u8) | leave(Who) | restart_relay(u8) | set_cap(Who, FewExtents?)

fn Watched.undergo(edit self, upheaval: Upheaval) {
  match upheaval {
    :restart(sender, step) => @restart(sender, u32(step) + 1)
    :leave(sender) => @leave(sender)
    :restart_relay(step) => @restart_relay(u32(step) + 1)
    :set_cap(sender, cap) => @set_cap(sender, cap.map(most => Cap(most)))
  }
}

// Each upheaval comes before one of the steps, which the number picks.
fn eventful_run(
  extents: FewExtents,
  copies: Int,
  steps: [Step],
  upheavals: [(u8, Upheaval)],
) -> Run {
  var run = Run.new(extents, copies)
  all_steps = steps.repeat(replays)
  for index, step in all_steps {
    for (pick, upheaval) in upheavals {
      if Int(pick) * 37 % all_steps.size == index { run.world.undergo(upheaval) }
    }

    run.take_step(step)
  }

  run
}

test "the rules hold through restarts, leaving and new caps, and repeats make no difference" (
  extents: FewExtents,
  steps: List<Step>,
  upheavals: List<(u8, Upheaval)>,
) {
  var once = eventful_run(extents, 1, steps, upheavals)
  expect eventful_run(extents, 2, steps, upheavals).log == once.log
  for packet in once.log.reversed() { once.world.deliver(packet) }
  once.world.expect_recovery_from_restarts()
}

// Now and then a sender restarts or leaves, or the relay restarts. One that has ended soon comes
// back.
fn Watched.shake(edit self, edit rng: random.Rng) {
  sender = u32(rng.below(4))
  if @state(sender) is :left | :relay_restarted and rng.below(4) == 0 { @restart(sender) }
  match rng.below(400) {
    0..=5 => @restart(sender, u32(1 + rng.below(100)))
    6..=11 => @leave(sender)
    12 => @restart_relay(u32(1 + rng.below(100)))
    else => {}
  }
}

// Four senders take turns at being the busy one, for five minutes on a very bad channel.
// The relay frees none of the oldest `kept_count` blocks that it holds, but for one now and then.
fn run_on_channel(
  layout: Layout,
  kept_count: Int,
  seed: Int,
  is_shaken: Bool = false,
  is_capped: Bool = false,
) -> Watched {
  conditions = Conditions { loss: 30, repetition: 30, jitter: 3s }
  var world = Watched.new(layout, 4), rng = random.new(seed)
  var up = List.filled_by(4, id => Channel.new(conditions, seed * 8 + id))
  var down = List.filled_by(4, id => Channel.new(conditions, seed * 8 + 4 + id))
  for tick in 0..1200 {
    world.now += 250ms
    if is_shaken { world.shake(edit rng) }

    // Every few seconds a cap changes. There's no cap of 0, so that lifts it.
    if is_capped and rng.below(20) == 0 { world.set_cap(u32(rng.below(4)), Cap.of(rng.below(4))) }
    for _ in 0..rng.below(12) {
      sender = if rng.below(50) == 0 { rng.below(4) } else { tick / 150 % 4 }
      world.place(
        u32(sender),
        rng.below(if rng.below(20) == 0 { layout.extent_size() + 2 } else { 12 }),
      )
    }

    for _ in 0..rng.below(max(world.held_count() - kept_count, 0) + 1) {
      world.free(kept_count + rng.below(world.held_count() - kept_count))
    }

    if kept_count > 0 and world.held_count() > 0 and tick % 40 == 0 { world.free(0) }
    for packet in world.transmit() {
      edit channels = if packet.is_for_relay { up } else { down }
      channels[packet.sender].send(packet.bytes, world.now)
    }

    for sender in 0..u32(4) {
      while up[sender].receive(world.now) is some(bytes) {
        world.deliver(Transmission { sender, is_for_relay: true, bytes })
      }

      while down[sender].receive(world.now) is some(bytes) {
        world.deliver(Transmission { sender, is_for_relay: false, bytes })
      }
    }
  }

  world
}

test "the rules hold through a long run on a bad channel" (seed: u32) {
  set_time_limit(120s)
  for extent_count in [2, 7] {
    var world = run_on_channel(Layout { extent_count, unit_size: 2 }, 0, seed)
    expect world.placed_count > 200 and world.handovers > 3
    world.expect_recovery()
  }
}

test "the rules hold while extents change hands around kept blocks, on a bad channel" (seed: u32) {
  set_time_limit(120s)
  var world = run_on_channel(Layout { extent_count: 3, unit_size: 2 }, 8, seed)
  expect world.placed_count > 100 and world.handovers_with_blocks > 2
  world.expect_recovery()
}

test "the rules hold through restarts and leaving, on a bad channel" (seed: u32) {
  set_time_limit(120s)
  for (extent_count, kept_count) in [(2, 0), (7, 8)] {
    layout = Layout { extent_count, unit_size: 2 }
    var world = run_on_channel(layout, kept_count, seed, is_shaken: true)
    expect world.placed_count > 50 and world.handovers > 3
    world.expect_recovery_from_restarts()
  }
}

test "the rules hold while caps change, on a bad channel" (seed: u32) {
  set_time_limit(120s)
  for (extent_count, kept_count, is_shaken) in [(7, 0, false), (5, 8, true)] {
    layout = Layout { extent_count, unit_size: 2 }
    var world = run_on_channel(layout, kept_count, seed, is_shaken, is_capped: true)
    expect world.placed_count > 50 and world.handovers > 3
    world.expect_recovery_from_restarts()
  }
}
