// Times a block's whole round: it's placed, transmitted, received, freed and reported back. Both
// sides run in this process, and no packet is lost.
import extents { Block, Layout, Relay, Sender }
import random

const rounds_per_second = 4

fn time(title: Str, layout: Layout, sender_count: Size, burst: Size, block_count: Int) {
  var relay = Relay.new(layout), rng = random.new(1)
  var senders = List.filled_by(sender_count, id => Sender.new(u32(id), layout))
  for id in 0..sender_count { relay.admit(u32(id)) }
  payload = rng.bytes(200)

  var held = List<Block>(), packet = List<u8>(), freed = 0, bytes_back = 0
  start = Clock.monotonic()
  var now = start
  while freed < block_count {
    now += 1s / rounds_per_second
    for edit sender in senders {
      for _ in 0..burst {
        sender.place(payload[..rng.below(payload.size)]) catch _ { break }
      }

      while sender.next_packet(now, edit packet) {
        if take relay.receive(packet, now) is some(block) { held.push(block) }
      }
    }

    // Freeing a random half leaves the extents fragmented.
    for _ in 0..held.size.ceil_div(2) {
      relay.free(held.swap_remove(rng.below(held.size)), now)
      freed += 1
    }

    while relay.next_packet(now, edit packet) is some(id) {
      bytes_back += packet.size
      senders[id].receive(packet, now)
    }
  }

  nanoseconds = (Clock.monotonic() - start).micros() * 1000 / freed
  bytes_each = (F64(bytes_back) / F64(freed)).to_fixed(1)
  Console.print("{title}: {nanoseconds} ns and {bytes_each} bytes of notices for each block")
}

fn main() {
  time("64 KB, 8 senders", Layout { extent_count: 64, unit_size: 16 }, 8, 16, 10_000_000)
  time("16 KB, 100 senders", Layout { extent_count: 16, unit_size: 16 }, 100, 16, 1_000_000)
  time("4 MB, 1,000 senders", Layout { extent_count: 4096, unit_size: 16 }, 1000, 16, 10_000_000)
  time("64 MB, 1,000 senders", Layout { extent_count: 16_384, unit_size: 64 }, 1000, 32, 10_000_000)
}
