// Checks that the relay doesn't stall when many of its spare extents hold blocks. It's a script
// because times of work mean something only in a built program.
import extents { BadPacket, Block, Cap, Layout, Relay, Sender, SenderId }
import random

// A relay and its senders. Packets are passed four times a second.
type Mesh {
  relay: Relay,
  layout: Layout,
  senders: List<Sender> = [],
  held: List<Block> = [],
  to_free: List<Block> = [],
  now: MonotonicTime = MonotonicTime.distant_past(),
  packet: List<u8> = [],
}

fn Mesh.new(extent_count: Int) -> Mesh {
  layout = Layout { extent_count, unit_size: 16 }
  var mesh = Mesh { relay: Relay.new(layout), layout }
  for _ in 0..3 { mesh.admit() }
  mesh
}

fn Mesh.admit(edit self) -> ignorable SenderId {
  id = u32(@senders.size)
  @relay.admit(id)
  @senders.push(Sender.new(id, @layout))
  id
}

fn Mesh.tick(edit self) {
  @now += 250ms
  for edit sender in @senders {
    while sender.next_packet(@now, edit @packet) {
      if take @relay.receive(@packet, @now) is some(block) { @held.push(block) }
    }
  }

  while @relay.next_packet(@now, edit @packet) is some(id) { @senders[id].receive(@packet, @now) }
}

fn Mesh.wait_a_second(edit self) {
  for _ in 0..4 { @tick() }
}

const zeros: [u8; 1024] = [0; 1024]

fn Mesh.place(edit self, id: SenderId, size: Size) -> ignorable Bool {
  @senders[id].place(zeros[..size]) catch _ { return false }
  true
}

fn Mesh.place_all(edit self, id: SenderId, size: Size, count: Int, budget: Budget) {
  for _ in 0..count {
    while not @place(id, size) {
      @tick()
      budget.check()
    }
  }

  @wait_a_second()
}

// Sender 1 has filled every extent, and the blocks will be freed in random order.
fn filled(extent_count: Int, size: Size) -> Mesh {
  var mesh = Mesh.new(extent_count), rng = random.new(1)
  mesh.place_all(1, size, extent_count * (1024 / size.round_up(16)), Budget.new(60s))
  mesh.to_free = mesh.held.take()
  rng.shuffle(edit mesh.to_free)
  mesh
}

fn Mesh.leave(edit self, id: SenderId) {
  @senders[id].leave()
  while @senders[id].state() != :left { @tick() }
}

fn Mesh.free(edit self, count: Int, budget: Budget) {
  for done in 0..count {
    if take @to_free.pop() is some(block) { @relay.free(block, @now) }
    if done % 1000 == 0 { budget.check() }
  }
}

fn Mesh.extents_of(self, id: SenderId) -> Int {
  List
    .filled_by(@layout.extent_count, extent => @relay.owner_of(extent))
    .count(owner => owner == id)
}

type Budget { start: MonotonicTime, limit: Duration }
type TooSlow { limit: Duration }

fn Budget.new(limit: Duration) -> Budget { Budget { start: Clock.monotonic(), limit } }

// Returns the time that has been spent, unless it's over the limit.
fn Budget.check(self) -> ignorable Duration {
  spent = Clock.monotonic() - @start
  if spent > @limit { fail TooSlow { limit: @limit } }
  spent
}

fn free_while_a_large_block_waits() -> Duration {
  var mesh = filled(16_384, 16), has_placed = false
  mesh.leave(1)
  budget = Budget.new(5s)
  while not mesh.to_free.is_empty() {
    if mesh.place(2, 1024) { has_placed = true }
    mesh.free(10_000, budget)
    mesh.wait_a_second()
  }

  if not has_placed { panic("the large block is placed by the end") }
  budget.check()
}

fn free_while_a_sender_waits_at_a_lowered_cap() -> Duration {
  var mesh = filled(16_384, 16)
  mesh.relay.set_cap(1, 4, mesh.now)
  while mesh.extents_of(1) > 4 {
    mesh.place(1, 16)
    mesh.wait_a_second()
  }

  budget = Budget.new(2s)
  mesh.free(mesh.to_free.size, budget)
  budget.check()
}

fn refill_when_half_is_freed(extent_count: Int, limit: Duration) -> Duration {
  var mesh = filled(extent_count, 100)
  mesh.leave(1)
  count = mesh.to_free.size / 2
  mesh.free(count, Budget.new(60s))
  budget = Budget.new(limit)
  mesh.place_all(2, 100, count, budget)
  budget.check()
}

// Sender 2 has this cap, and has tried blocks of these sizes until it has all that it can get.
table Waiter       | cap: Cap? | sizes: List<Size> {
  nobody           | none      | []
  small            | none      | [100]
  large            | none      | [1024]
  small_at_its_cap | 1         | [16]
  large_at_its_cap | 1         | [1024]
  both_at_its_cap  | 3         | [1024, 16]
}

// The least of several times, since the others may have been interrupted.
fn least_time<E>(work: fn() fails E) -> Duration fails E {
  var least = 1h
  for _ in 0..5 {
    start = Clock.monotonic()
    work()
    least = min(least, Clock.monotonic() - start)
  }

  least
}

fn time_frees(extent_count: Int, waiter: Waiter) -> Duration {
  var mesh = filled(extent_count, 100)
  mesh.leave(1)
  mesh.relay.set_cap(2, waiter.cap, mesh.now)
  for _ in 0..10 {
    for size in waiter.sizes { mesh.place(2, size) }
    mesh.wait_a_second()
  }

  least_time(() => mesh.free(200, Budget.new(60s)))
}

// Each newcomer asks for room in a region that's spare, and has had this share of its blocks freed.
fn time_grants(extent_count: Int, percent_freed: Int) -> Duration {
  var mesh = filled(extent_count, 100)
  mesh.leave(1)
  mesh.free(mesh.to_free.size * percent_freed / 100, Budget.new(60s))
  var newcomers = List.filled_by(50, _ => mesh.admit())
  least_time(() => {
    for _ in 0..10 {
      id = newcomers.pop() else panic("there's one for each grant")
      mesh.senders[id].ask_for_room()
      mesh.tick()
      if mesh.senders[id].free_bytes() == 0 { panic("it's granted an extent") }
    }
  })
}

// With 256 times as many extents, the work may take longer only as far as caches can explain.
// Times under a millisecond are too noisy to compare.
fn time_at_scale<E>(time: fn(Int) -> Duration fails E) -> Duration fails E | TooSlow {
  limit = max(time(256) * 20, 1ms)
  spent = time(65_536)
  if spent > limit { fail TooSlow { limit } }
  spent
}

// Returns whether the work was done in time.
fn report(title: Str, work: fn() -> Duration fails TooSlow | BadPacket) -> Bool {
  spent = work() catch TooSlow(e) {
    Console.print("{title}: FAILED, as it took over {e.limit}")
    return false
  }

  Console.print("{title}: {spent}")
  true
}

fn main() -> u8 {
  var verdicts: List<Bool> = [
    report("freeing 16 MB while a large block waits", () => free_while_a_large_block_waits()),
    report("freeing 16 MB at a lowered cap", () => free_while_a_sender_waits_at_a_lowered_cap()),
    report("refilling half of 64 MB", () => refill_when_half_is_freed(65_536, 3s)),
    report("refilling half of 256 MB", () => refill_when_half_is_freed(262_144, 10s)),
  ]

  for waiter in Waiter.all {
    title = "200 frees, with {waiter.name} waiting"
    verdicts.push(report(title, () => time_at_scale(extents => time_frees(extents, waiter))))
  }

  for percent in [0, 25, 100] {
    title = "10 grants, with {percent}% freed"
    verdicts.push(report(title, () => time_at_scale(extents => time_grants(extents, percent))))
  }

  if verdicts.has(false) { 1 } else { 0 }
}
