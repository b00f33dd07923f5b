# extents
This package lets several devices put messages in another device's memory without asking for space each time. It's meant for a community network, where a relay has little memory and a round trip is slow.

The *relay* is the device that has the memory, and the devices that use it are *senders*. The memory is a *region* of bytes, divided into equal *extents*. The relay grants extents to each sender, and the sender chooses where in them to place each message, or *block*. When the relay has finished with a block it frees it, and tells the sender in a *notice* that those bytes can be used again. If a sender runs short, the relay *recalls* an extent from a neighbor, and passes it on once that neighbor has confirmed giving it up. Any blocks in it stay where they are.

The package has both sides, and does no input or output. You give each side the time and the packets that arrive, and you transmit the packets that it gives you. Packets may be lost, repeated or reordered, and are sent again until they're confirmed. Blocks reach the relay's program in the order that they arrive, which may not be the order that they were placed.

## A first program
Add the package to your project with `stet add FOLDER mesh/extents`, where FOLDER is this one. Each relay draws a random id, so put the indented line `may use Random` below the new entry in your package.stet.

This program runs both sides over a perfect link. Save it as src/main.stet, and run it with `stet run src/main.stet`.

```stet
import tasks
import mesh/extents { Layout, Relay, Sender }

fn main() {
  layout = Layout { extent_count: 16, unit_size: 16 }  // 16 extents of 1 KB.
  var relay = Relay.new(layout), sender = Sender.new(7, layout)
  relay.admit(7)  // The relay now accepts packets from the sender whose id is 7.

  var backlog = Deque<Text>.of(["hello", "relay"]), packet = List<u8>()
  while not backlog.is_empty() or not sender.is_settled() {
    now = Clock.monotonic()

    // The sender places what it has room for, and tries the rest again later.
    while backlog.first() is some(message) {
      sender.place(message) catch :no_room | :link_full { break }
      backlog.pop_front()
    }

    while sender.next_packet(now, edit packet) {
      if take relay.receive(packet, now) is some(block) {
        Console.print("{relay.read(block).utf8_lossy()} is at byte {block.offset}")
        relay.free(block, now)
      }
    }

    while relay.next_packet(now, edit packet) is some(_to) { sender.receive(packet, now) }
    if tasks.sleep(50ms) is not :woke { return }
  }
}
```

It prints this:

```text
hello is at byte 0
relay is at byte 16
```

To watch three senders compete over a bad radio, run `stet run demo/main.stet` in this folder. Your own tests can import that radio as `mesh/extents/lossy`.

## Setting it up
**Give both sides the same `Layout`.** An extent has 64 *units* of `unit_size` bytes. A block takes whole units and has to fit in one extent, so make `unit_size` at least a 64th of your largest block.

**Choose a `Timing` if your link is slow.** `Relay.new` and `Sender.new` each take one, and its defaults suit a round trip of up to a second. Notices wait for `notice_delay` (250 ms), so that several can share a packet. A packet is repeated every `resend_after` (2 seconds) until it's confirmed. An extent is *idle* once it has been empty for `idle_after` (10 seconds), and idle extents are the first to be recalled.

**Have your link drop damaged and forged packets.** The package has no checksum or signature. `extents.sender_of(packet)` gives the id in a packet, and you should drop the packet unless it came from that sender. Otherwise a neighbor can put its own block in place of that sender's, and neither side will notice.

## The main calls
| Call | What it does |
|-|-|
| `sender.place(bytes)` | It chooses a place for a block, queues the block, and returns its offset. It asks the relay for more room when it needs to. |
| `sender.ask_for_room()` | It asks for extents ahead of need. |
| `sender.free_bytes()` | It says how much room the sender has. |
| `sender.is_settled()` | It says whether the relay has confirmed all that was sent. |
| `relay.admit(id)` | It starts to accept a sender's packets. |
| `relay.read(block)` | It returns a block's bytes, in place. |
| `relay.free(block, now)` | It frees a block. A block can't be copied, so freeing it twice doesn't compile. One that you drop without freeing keeps its bytes for good. |
| `relay.owner_of(extent)` | It says who has an extent, which may not be who placed the blocks in it. |
| `receive(packet, now)` | Either side takes a packet, and the relay returns the block that it brings, if that's new. A packet that no honest peer would send, or that's left over from before a restart, fails with a `BadPacket` and has no effect. You can drop it and carry on. |
| `next_packet(now, edit packet)` | Either side gives you a packet to transmit. Call it until it has no more, after other calls and a few times a second. |

`place` can fail in four ways:
- `:no_room` means that the sender is now waiting *in line* at the relay for room of that size. Try again as soon as `free_bytes` rises, or at least twice in each `idle_after`. If you wait for `free_bytes`, try now and then as well, or you won't learn that the relay has restarted.
- `:link_full` means that too many packets are unconfirmed. Try again once packets have passed.
- `:too_large` means that the block is larger than an extent, and is final.
- `:ended` means that the sender is leaving or has left, or that the relay has restarted. It's final too.

An extent that nobody has is usually *spare*, and any sender may be granted it. But if a waiting block fits in no spare extent, the relay *sets aside* some of them until enough in one has been freed. If you go on with smaller blocks meanwhile, try the large one first each time, and at least every `idle_after`, or it's taken to be abandoned.

## Capping a sender
One sender may come to have every extent. To leave room for its neighbors, give it a *cap*, which is the most extents that it may have, from 1 up.

```stet
relay.set_cap(7, 4, now)     // Sender 7 may have 4 extents at most.
relay.set_cap(7, none, now)  // Now it has no cap, as at first.
```

`set_cap` returns false, and changes nothing, if the id isn't admitted. A cap counts the sender's extents, any that are set aside for it, and any that are recalled but not yet given up. If you lower it, the relay takes the extras back, and their blocks stay put. Senders aren't told of caps, so devices needn't be updated.

At its cap, a sender gets `:no_room` for a block that doesn't fit in its own extents, and waits in line until you raise or lift the cap. The exception is that it can *trade* an extent that's set aside for it for one that already has the room.

## Leaving and restarting
To take a sender off the network, call `sender.leave()`. It places no more blocks, and gives up every extent once those already placed have arrived. Go on passing its packets until `sender.state()` has gone from `:leaving` to `:left`, and then you can switch it off.

Each run of a sender or a relay has a number, called its *life*, which tells its packets from those of earlier runs. It's 0 by default, and goes up to 4,294,967,295, as in `Sender.new(7, layout, life: 3)` and `Relay.new(layout, life: 3)`. The package saves nothing. **Your program has to raise the life at each start, and save the new one before it transmits.** Expect a few late packets to be refused as `:wrong_life` after each restart.

A sender that restarts, or comes back after leaving, keeps its id and its cap, and needn't be admitted again. Once the relay hears from the new life, it takes back all the extents of the earlier ones. Their blocks stay, but one that hadn't arrived by then never does.

A relay that restarts has no blocks, senders or caps, so admit and cap its senders again. Each is told when it next transmits, and its state goes from `:active` to `:relay_restarted`. Make it again with a higher life, and place the blocks that the old sender's `unconfirmed()` lists, which are in the order placed. The old relay may have received some of those, so whoever they're for may get them twice. Blocks that it had confirmed, and not passed on, are lost with it.

## Limits
A sender can wait long, or for good, in these cases:
- **It retries too slowly.** Room that goes unused for `idle_after` can be recalled, so a slow retry or a growing backoff may never succeed.
- **Its own small blocks keep its large one out.** That can go on for good, unless it holds the small ones back.
- **Kept blocks leave no room for its large one.** At most half of the extents are set aside, and they stay so however long their blocks are kept, even if one that's in use would have had room sooner.
- **The region is large and nearly full.** A newcomer whose block fits usually has room within 20 seconds, but there it can wait minutes.
- **Its neighbors are asleep.** A silent sender keeps its extents, even if you lower its cap. So each time that recalls go unanswered for `idle_after`, the relay tries twice as many senders. If a neighbor that answers has idle extents, the wait is about `idle_after` × log2(sleepers + 1), or up to 31 seconds with 8 asleep and 81 with 300. It can take two more `idle_after` if that neighbor's extents are all in use.
- **It's at its cap, and can't trade.** It never trades an extent that it has been granted, so it waits for the blocks in those to be freed. It trades the last that's set aside only for room for its largest waiting block, so with a cap of 1, small blocks wait behind a large one.

The sender isn't told of these mistakes:
- **Its `Layout` is wrong.** It only ever gets `:no_room`, is never settled, and can't finish leaving. The relay's `receive` fails with `:wrong_layout` at each repeat, so log that with the packet's `sender_of`. Make the sender again with the right `Layout` and a higher life.
- **A life is lowered.** A relay refuses every packet of a sender whose higher life it knows, as `:wrong_life`. A relay whose own life is lowered does the same to every sender that knew the higher one.
- **A life is reused.** The sender may get no sign of it, and may even be settled. It may stall or lose room, its blocks may be confirmed and never arrive, and an old block may arrive in place of a new one. To recover, make both sides again with higher lives than any they've had.

The relay has these limits too:
- **A late first request can take an extent.** If a copy of a sender's first request reaches a new relay after that sender has left, it's granted an extent. It keeps that, and the grant is repeated, until the sender comes back.
- **Some calls can be slow.** Every admitted id costs time in `next_packet`, even if it never transmits. In a very large region, a large recall or a crowd of newcomers can stall the relay for seconds.

## What's proved
The proofs rule out harm, and it's the tests that show that work gets done. The numbers in brackets are those of the rules in NOTES.md, which also has the finer points.

These are proved of both sides together, for any order of calls, restarts, leaving and changes of cap. Any packet may be lost, delayed or repeated, and neighbors may send anything at all.
- A sender places a block only in its own extents, on bytes that the relay doesn't hold and that no other block is on its way to. (1)
- An extent stays its sender's while that sender could use any of it, or has a block on its way there. No neighbor's packet can take it. (2)
- Each unit that the relay counts as a sender's to use is in just one place, which is with that sender or in one packet on its way. (11)
- A sender isn't `:left` until the relay has accepted every block that it placed. It then has no extent, no place in line and nothing set aside. (2, 11)

Those are about a sender's running life and the relay that it belongs to. They assume that both have the same `Layout`, that each restart raises the life, and that your link drops damaged and forged packets.

These are proved of each call, whatever packet it's given:
- A block has its packet's offset and bytes, lies in an extent of its sender's, and shares no unit with another. It reads the same until it's freed. (1, 6)
- A notice of freeing names only units that were freed in its sender's extents and not yet reported. A sender makes free only the units that a new grant or such a notice names. (1)
- An extent leaves its sender only if that sender answers a recall by handing back all of its room there, leaves, or starts a new life. (2)
- Receiving a packet twice in a row is exactly like receiving it once. A later repeat brings no block, and changes no extent, byte or free room. (3)
- A packet that's refused has no effect. `receive`, `next_packet`, `place` and `set_cap` never panic until one link has carried 2^56 packets. Nor do `read` and `free`, given a block that the relay holds. (6)
- Each side refuses every packet from an earlier life than one that it has accepted a packet from. A packet for another life of the relay brings no block and changes no extent. (10)
- The relay starts a sender's new life only on a packet that gives the right `Layout`, and then takes back every extent of the earlier lives. (8, 11)
- A sender that isn't `:active` places nothing, and one that's `:left` or `:relay_restarted` transmits nothing.
- Once a sender is due to be told of a new relay, no packet cancels that but one from its own higher life.
- At most half of the extents, rounded up, are set aside at once. (9)
- Nothing that's granted, traded or set aside takes a sender over its cap. Only `set_cap` changes a cap, and only for the id that it's given. (13)
- Each time that the relay serves the line, it leaves nobody there who's under its cap and has asked for room that a spare extent has. Nothing is chosen to be recalled for a sender at its cap but what it would trade for. (14)
- After every call, no spare extent has room for the largest block that a sender in line has asked for, unless extents that it has been granted take up its cap. (16)
- No packet makes an active sender stop asking for a refused block's room, unless that packet raises its `free_bytes` or it has an empty extent. (5)
- A packet's header, a block's place and bytes, and the units that a notice names all read back as they were written.

## What's only tested
A side that refused every packet would keep most of what's proved, and it isn't proved that each call comes to an end. So tests check the following against a plain model, while packets are lost, repeated and reordered:
- An honest packet is never refused, except as `:wrong_life` after a restart, and a whole run is the same if every packet is received twice.
- Every block arrives once, with the bytes that were placed, unless a restart cuts it off. No room is lost. (4, 11)
- A waiting sender gets room if it tries again as described above. (5)
- A leaving sender comes to be `:left`, a sender is told of a new relay, and a lowered cap comes to be met.

Other tests, most of them over a perfect link, cover these:
- They check a newcomer's wait among sleepers, its 20 seconds in regions of up to six extents, and that neighbors' small blocks don't starve a large one. (5)
- They check that a sender gets in line with the right need, that the line is served whenever it should be, and that senders at their caps hold up no neighbor, except by what's set aside for them. (14)
- They check which extents are granted, set aside, traded and recalled, when packets go out, and that the bytes follow the format in packets.stet. (9)
- They check that a sender with the wrong `Layout` costs its neighbors nothing, and that forgers on either side do no harm. (6, 8)
- They time freeing and granting in large regions, with generous limits, and check that restarts don't add to the relay's memory. (12, 15)

`stet prove` runs the proofs, and `stet test --scripts` runs the tests.

## What's checked on every call
`read` and `free` panic, before anything changes, unless the block has this relay's id. (7) That's a random 64-bit number, so two relays can't tell their blocks apart once in 2^64 pairs, or if a fake `Random` gives them the same bytes.

`owner_of` panics if there's no such extent. A cap below 1 doesn't compile, or panics if it's only known at run time, so convert one from outside with `Cap.of`.

## Speed and size
A block's whole round takes about 100 ns with 8 senders and 64 KB, and 150 to 400 ns with 1,000 senders and up to 64 MB. That's from bench/main.stet, with both sides in one process and blocks of about 100 bytes. Freeing a million blocks in 16 MB takes about 0.1 seconds, whoever is waiting.

Some events take a pass over all the extents, which is about 10 µs for 16,384 of them and 20 ms for the most that there can be. A waiting sender costs about one such pass every `resend_after`. A restart, leaving or a lowered cap costs one, and a little more for each extent that the sender had. A block that fits nowhere costs a little for each extent that's set aside for it.

A block travels as one packet, whose header typically has 6 to 12 bytes. Lives add two, if either is above 0 and both are under 128. Notices and confirmations cost 1 to 2 bytes a block.

Beside its region, the relay needs 48 bytes for each extent, about 1 KB for each sender, and a little for each extent that's set aside or recalled. It needs nothing for each block but the `Block` that you keep. A sender needs 17 bytes for each of the region's extents, and keeps a copy of its last 64 packets.
