# extents
Lets several senders place blocks in a relay's memory without asking each time. The relay grants each sender *extents* of its region, and the sender carves them up by itself. Numbered notices bring freed blocks back, with adjacent ranges merged, and the relay recalls idle extents for busier senders. Packets may be lost, repeated or reordered.

The package has both sides, and does no input or output. You pass in the packets that arrive and the time, and transmit the packets that it gives you.

Add it with `stet add FOLDER mesh/extents`. This program runs both sides over a perfect link:

```stet
import tasks
import mesh/extents { Layout, Relay, Sender }

fn main() {
  layout = Layout { extent_count: 16, unit_size: 16 }  // 16 extents of 1 KB.
  var relay = Relay.new(layout), sender = Sender.new(7, layout)
  relay.admit(7)

  var backlog = Deque<Text>.of(["hello", "relay"]), packet = List<u8>()
  while not backlog.is_empty() or not sender.is_settled() {
    now = Clock.monotonic()

    // The sender places what it has room for, and tries the rest again later.
    while backlog.first() is some(message) {
      sender.place(message) catch :no_room | :link_full { break }
      backlog.pop_front()
    }

    while sender.next_packet(now, edit packet) {
      if take relay.receive(packet, now) is some(block) {
        Console.print("{relay.read(block).utf8_lossy()} is at byte {block.offset}")
        relay.free(block, now)
      }
    }

    while relay.next_packet(now, edit packet) is some(_to) { sender.receive(packet, now) }
    if tasks.sleep(50ms) is not :woke { return }
  }
}
```

demo/main.stet has three senders that compete over a bad radio, and prints who has each extent as time passes. Build it with `stet build demo/main.stet -o tmp/demo`. Its radio is lossy.stet, which your own tests can import as `mesh/extents/lossy`.

## Calls
| Call | What it does |
|-|-|
| `sender.place(bytes)` | Chooses a place for a block, queues it, and returns its offset. After `:no_room` or `:link_full`, try again later. `:too_large` is final. |
| `sender.ask_for_room()` | Asks for extents ahead of need. `place` asks by itself too. |
| `sender.free_bytes()`, `sender.is_settled()` | How much room it has, and whether the relay has confirmed all that it sent. |
| `relay.admit(id)` | Starts to accept a sender's packets. |
| `relay.read(block)`, `relay.free(block, now)` | Reads a block in place, or frees it. A block can't be copied, so freeing it twice doesn't compile. Use it only with the relay that received it. |
| `relay.owner_of(extent)` | Who has an extent. |
| `receive(packet, now)` | Takes a packet, on either side. The relay's returns the block that it brings, if that's new. A packet that no honest peer would send fails with a `BadPacket`, and you can drop it and carry on. |
| `next_packet(now, edit packet)` | Gives a packet to transmit, on either side. Call it until it has no more, after other calls and a few times a second. |

- **Sizes.** An extent is 64 units. A block takes whole units, and fits in one extent, so set `unit_size` to at least a 64th of your largest block. A block travels as one packet, with a header of typically 6 to 12 bytes. Both sides need the same `Layout`.
- **Timing.** `Relay.new` and `Sender.new` take a `Timing`, whose defaults suit a round trip of up to a second (timing.stet).
- **Your link** has to drop damaged packets, and keep one sender from using another's id. There's no checksum or signature here.
- **Restarts.** Nothing is saved. When either side restarts, make a new sender with an id that has never been used.

packets.stet and ranges.stet describe the format, and NOTES.md has the finer rules.

## What's proved
These hold for each call that returns, whatever packet it's given. They rule out harm, and it's the tests that show that work gets done.
- Receiving or transmitting a packet never changes a byte that the relay holds, or stops it being held. The relay stores a block only in an extent of its sender's.
- A sender places a block only on bytes that its own account has as free, and they then stop being free there.
- An extent leaves its sender only if it was recalled, holds no block, and that sender's packet says that it's giving extents up. Freeing and transmitting never take one away.
- Once either side has accepted a numbered packet, it knows that number, whatever packets it accepts later. A packet with a known number brings no block, and changes no extent, byte or account of room.

## What's only tested
That the two sides' accounts agree isn't proved. So it's tests, against a model with a flag for each byte, under generated loss, repetition and reordering, that show:
- A sender never chooses bytes that are held or on their way. The relay would refuse such a block, by the first proof.
- A sender gives up an extent only when none of its blocks is there or on its way.
- A whole run is the same if every packet is received twice.
- Every block arrives once, freeing it releases just its own bytes, and they all come back.
- A waiting sender gets room, and notices have as few ranges as they can.

The packet format, and that forged packets crash neither side, are also only tested. Some indexes and counts are checked at run time.

## Speed and memory
bench/main.stet times a block's whole round, with both sides in one process and blocks of about 100 bytes. It takes about 100 ns with 8 senders and 64 KB, and 150 to 400 ns with 1,000 senders and up to 64 MB. With blocks freed in random order, notices and receipts cost 1 to 2 bytes a block.

Beside its region, the relay needs 40 bytes for each extent and about 1 KB for each sender, and nothing for each block but the `Block` that you keep. A sender needs 17 bytes for each of the region's extents, and keeps a copy of its last 64 packets.
