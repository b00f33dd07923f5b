// Three neighbors share a relay with 16 KB of memory, over a radio that loses a fifth of its
// packets. They're busy at different times, and the relay's extents follow the work.
import extents { Block, Layout, Relay, Sender }
import random
import ../lossy { Channel, Conditions }

const layout = Layout { extent_count: 16, unit_size: 16 }
const radio = Conditions { loss: 20, repetition: 10, latency: 300ms, jitter: 400ms }
const tick = 100ms

// How long the relay keeps a message before it has passed it on.
const forwarding_time = 3s

type Neighbor {
  name: Text,
  busy_from: Duration,
  busy_until: Duration,
  sender: Sender,
  downlink: Channel,
  backlog: Deque<Text> = Deque(),
  written: Int = 0,
  delivered: Int = 0,
}

fn Neighbor.new(id: u32, name: Str, busy_from: Duration, busy_until: Duration) -> Neighbor {
  Neighbor {
    name,
    busy_from,
    busy_until,
    sender: Sender.new(id, layout),
    downlink: Channel.new(radio, id),
  }
}

// All that a sender's program has to do: take in packets, place blocks, and transmit.
fn Neighbor.work(edit self, now: MonotonicTime, edit uplink: Channel) {
  while @downlink.receive(now) is some(packet) { @sender.receive(packet, now) }

  while @backlog.first() is some(message) {
    @sender.place(message) catch e {
      if e is :too_large | :ended { fail e }
      break
    }

    @backlog.pop_front()
  }

  var packet = List<u8>()
  while @sender.next_packet(now, edit packet) { uplink.send(packet, now) }
}

type Stored { block: Block, forward_at: MonotonicTime }

type Town {
  relay: Relay,
  stored: Deque<Stored> = Deque(),
  uplink: Channel,
  neighbors: List<Neighbor>,
}

// All that the relay's program has to do: take in blocks, use and free them, and transmit.
fn Town.work_relay(edit self, now: MonotonicTime) {
  while @uplink.receive(now) is some(packet) {
    if take @relay.receive(packet, now) is some(block) {
      @stored.push_back(Stored { block, forward_at: now + forwarding_time })
    }
  }

  while @stored.first() is some(oldest) and oldest.forward_at <= now {
    Stored { block, .. } = @stored.pop_front() else break
    edit author = @neighbors[block.sender]
    if @relay.read(block).starts_with(author.name) { author.delivered += 1 }
    @relay.free(block, now)
  }

  var packet = List<u8>()
  while @relay.next_packet(now, edit packet) is some(id) {
    @neighbors[id].downlink.send(packet, now)
  }
}

// Shows each extent as the initial of whoever has it.
fn Town.picture(self) -> Text {
  var picture = ""
  for extent in 0..layout.extent_count {
    picture.add(if @relay.owner_of(extent) is some(id) { @neighbors[id].name[..1] } else { "." })
  }

  picture
}

fn main() {
  var town = Town {
    relay: Relay.new(layout),
    uplink: Channel.new(radio, 3),
    neighbors: [
      Neighbor.new(0, "Ada", 0s, 40s),
      Neighbor.new(1, "Ben", 50s, 130s),
      Neighbor.new(2, "Cho", 90s, 150s),
    ],
  }

  for id in 0..town.neighbors.size { town.relay.admit(u32(id)) }

  Console.print("time  extents           messages held")
  start = Clock.monotonic()
  var rng = random.new(1), elapsed = 0s
  while elapsed < 200s {
    elapsed += tick
    for edit neighbor in town.neighbors {
      if neighbor.busy_from <= elapsed < neighbor.busy_until and rng.chance(0.6) {
        neighbor.backlog.push_back("{neighbor.name} says {"la".repeat(rng.below(200))}")
        neighbor.written += 1
      }

      neighbor.work(start + elapsed, edit town.uplink)
    }

    town.work_relay(start + elapsed)
    if elapsed.ms() % 10_000 == 0 {
      Console.print("{"{elapsed}".pad_start(4)}  {town.picture()}  {town.stored.size}")
    }
  }

  for neighbor in town.neighbors {
    average = neighbor.downlink.bytes_sent / neighbor.downlink.packets_sent
    Console.print(
      "{neighbor.name}: {neighbor.delivered} of {neighbor.written} messages delivered. "
        + "The relay sent back {neighbor.downlink.packets_sent} packets of about {average} bytes."
    )
  }
}
