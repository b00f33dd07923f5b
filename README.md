# extents
Lets several senders place blocks in a relay's memory without asking each time. The relay grants each sender *extents* of its region, and the sender carves them up by itself. Numbered notices bring freed blocks back, with adjacent ranges merged, and the relay recalls idle extents for busier senders. An extent can change hands while it holds blocks: they stay put, and the new owner uses the rest. Packets may be lost, repeated or reordered, either side may restart, and a sender may leave.

The package has both sides, and does no input or output. You pass in the packets that arrive and the time, and transmit the packets that it gives you.

Add it with `stet add FOLDER mesh/extents`. A program that makes a relay also needs `may use Random` below that entry in its package.stet, since each relay draws an id. This program runs both sides over a perfect link:

```stet
import tasks
import mesh/extents { Layout, Relay, Sender }

fn main() {
  layout = Layout { extent_count: 16, unit_size: 16 }  // 16 extents of 1 KB.
  var relay = Relay.new(layout), sender = Sender.new(7, layout)
  relay.admit(7)

  var backlog = Deque<Text>.of(["hello", "relay"]), packet = List<u8>()
  while not backlog.is_empty() or not sender.is_settled() {
    now = Clock.monotonic()

    // The sender places what it has room for, and tries the rest again later.
    while backlog.first() is some(message) {
      sender.place(message) catch :no_room | :link_full { break }
      backlog.pop_front()
    }

    while sender.next_packet(now, edit packet) {
      if take relay.receive(packet, now) is some(block) {
        Console.print("{relay.read(block).utf8_lossy()} is at byte {block.offset}")
        relay.free(block, now)
      }
    }

    while relay.next_packet(now, edit packet) is some(_to) { sender.receive(packet, now) }
    if tasks.sleep(50ms) is not :woke { return }
  }
}
```

demo/main.stet has three senders that compete over a bad radio, and prints who has each extent as time passes. Build it with `stet build demo/main.stet -o tmp/demo`. Its radio is lossy.stet, which your own tests can import as `mesh/extents/lossy`.

## Calls
| Call | What it does |
|-|-|
| `sender.place(bytes)` | Chooses a place for a block, queues it, and returns its offset. After `:link_full`, try again once packets have passed. After `:no_room`, try again as described below. The relay looks for room of the size that was refused. `:too_large` and `:ended` are final. |
| `sender.ask_for_room()` | Asks for extents ahead of need. `place` asks by itself too. |
| `sender.free_bytes()`, `sender.is_settled()` | How much room it has, and whether the relay has confirmed all that it sent. |
| `sender.leave()` | Stops placing blocks, and gives up every extent once those already placed have arrived. |
| `sender.state()` | `:active`, `:leaving`, `:left` or `:relay_restarted`. In all but the first, `place` fails with `:ended`, `free_bytes` is 0, and asking for room or leaving does nothing. |
| `sender.unconfirmed()` | The bytes of each block that the relay hasn't confirmed, in the order placed. |
| `relay.admit(id)` | Starts to accept a sender's packets, in any of its lives. |
| `relay.set_cap(id, cap, now)` | Sets the most extents that a sender may have, or lifts that limit if `cap` is `none`. Returns false, and changes nothing, if the id isn't admitted. |
| `relay.read(block)`, `relay.free(block, now)` | Reads a block in place, or frees it. A block can't be copied, so freeing it twice doesn't compile. Both panic at any relay but the one that received the block. If you drop one without freeing it, its bytes stay held for good. |
| `relay.owner_of(extent)` | Who has an extent, which may not be who placed the blocks in it. |
| `extents.sender_of(packet)` | The id in a packet, for you to check before the relay receives it. |
| `receive(packet, now)` | Takes a packet, on either side. The relay's returns the block that it brings, if that's new. A packet that no honest peer would send, or that's left over from before a restart, fails with a `BadPacket`, and you can drop it and carry on. |
| `next_packet(now, edit packet)` | Gives a packet to transmit, on either side. Call it until it has no more, after other calls and a few times a second. |

- **Trying again.** After `:no_room`, a sender gets room if it tries again as soon as its `free_bytes` rises, which you can check after each `receive`, or at least twice in each `idle_after` (every 5 seconds by default). **A slower retry or a growing backoff may never succeed,** since room that goes unused for `idle_after` can be recalled for a neighbor. Only a sender that keeps trying learns that the relay has restarted, so if you wait for `free_bytes`, try now and then as well.
- **Sizes.** An extent is 64 units. A block takes whole units, and fits in one extent, so set `unit_size` to at least a 64th of your largest block. A block travels as one packet, with a header of typically 6 to 12 bytes. Lives add two, if either is above 0 and both are under 128.
- **Both sides need the same `Layout`.** If a sender's differs in either field, `relay.receive` fails with `:wrong_layout` each time that its packet arrives, which is every `resend_after`. Log that with the packet's `sender_of`, to see whose setup to correct. The sender isn't told: it only ever gets `:no_room`, has no `free_bytes`, and is never settled. It ends no earlier life, and can't finish leaving. Make it again with the relay's `Layout` and a higher life.
- **Large blocks.** If a block fits in no extent that the relay can pass on, it sets up to half of the extents aside until enough in one has been freed. An extent stays set aside however long its blocks are kept. So if half of the extents are set aside around blocks that you never free, the large block may wait for good, even where one that's in use would have cleared. If you go on with smaller blocks meanwhile, try the large one first each time, and at least every `idle_after`, or it's taken to be abandoned.
- **Sleeping senders** keep their extents, and the relay can't tell who's asleep. So each time that its recalls for a waiting sender go unanswered for `idle_after`, it tries twice as many senders. If a neighbor that answers has idle extents, expect to wait about `idle_after` × log2(sleepers + 1). By default that's up to 31 seconds with 8 asleep, and 81 with 300. It can take two more `idle_after` if that neighbor's extents are all in use.
- **Timing.** `Relay.new` and `Sender.new` take a `Timing`, whose defaults suit a round trip of up to a second (timing.stet).
- **Your link** has to drop damaged packets, and tell you who sent each one. There's no checksum or signature here. Drop a packet whose `sender_of` is anyone else, or a neighbor can put its own block in place of that sender's, and neither side will notice.

packets.stet, ranges.stet and requests.stet describe the format, and NOTES.md has the finer rules.

## Capping a sender
A sender may come to have every extent, and keeps them if it then falls silent. To leave room for its neighbors, give it a *cap*, from 1 up, at any time after it's admitted:

```stet
relay.admit(7)
relay.set_cap(7, 4, now)     // Sender 7 may have 4 extents at most.
relay.set_cap(7, none, now)  // Now it has no cap, as at first.
```

- **At its cap,** a sender gets `:no_room` for a block that doesn't fit in its own extents, even if others are spare, unless it can trade. It waits in line, and is served as usual if you raise or lift the cap. Senders aren't told of caps, so devices needn't be updated.
- **What counts** is its extents, any that are set aside for it, and any that are recalled but not yet given up.
- **It trades** an extent that's set aside for it for one that already has room for a block that it's waiting to place. It takes a spare one, or else one is recalled for it, just when that would be done for a sender under its cap. What it trades away becomes spare.
- **Trades have two limits.** It trades its last one only for room for its largest waiting block, so with a cap of 1, its smaller blocks wait behind a large one. And it never trades an extent that it has been granted, so if kept blocks leave too little room in those, it waits until they're freed.
- **If you lower a cap** below what the sender has, the extras become spare: first those set aside, and then those with the fewest units held. Their blocks stay put. The sender has to answer a recall, so **a lower cap takes nothing from one that's already silent.**
- **A cap lasts** through its sender's restarts and leaving. A new relay has none, so set them again when you admit its senders.

## Restarting and leaving
Each side has a *life*, from 0 (the default) to 4,294,967,295, as in `Sender.new(7, layout, life: 3)` and `Relay.new(layout, life: 3)`. The package saves nothing. Your program raises the life at each start, by any amount, and has to save the new one before it transmits.

- **A sender restarts** with the same id, and needn't be admitted again. It makes itself known even with nothing to place, and the relay then takes back all that its earlier lives had. Their held blocks stay. One that hadn't arrived by then never does. Until then a silent sender keeps its extents.
- **A sender leaves** by `leave`. Go on passing its packets until it's `:left`, and then you can switch it off. It can come back with a higher life.
- **The relay restarts** with no blocks and no senders, so admit them again. A sender is told when it next transmits, and becomes `:relay_restarted`. One that's waiting for room transmits every `idle_after`, as long as you keep trying `place`. Read its `unconfirmed`, make it again with a higher life, and place those blocks again. **The old relay may have received some of them,** so whoever they're for may get them twice. Those that it had confirmed, and not passed on, are lost with it.
- **`:wrong_life`** refuses a packet that's from an earlier life than one already known, or for another life than the receiver's. Expect a few after each restart. The exception is a packet for an earlier life of the relay, which brings no block, and has its sender told.
- **Don't lower a life.** A running relay that knows a higher one refuses the sender's every packet as `:wrong_life`, and the sender only ever gets `:no_room`. A relay whose life is lowered refuses every sender that knew the higher one, and they're never told.
- **Don't reuse a life.** The other side can't tell that there was a restart, and takes new packets for old ones and old for new. A sender may stall, its blocks may be confirmed and never arrive, and an old block may arrive in place of a new one. Room can be lost too. To recover, make both sides again with higher lives than any they've had.
- **One limit.** A sender's first request names no life of the relay. If a copy reaches a new relay after that sender has left, it's granted an extent, and keeps it until it comes back.

## What's proved
The proofs rule out harm, and it's the tests that show that work gets done. The numbers are those of the rules in NOTES.md. REVIEWS.md has the known cases where a sender waits too long, or a call is slow, and says which have been mended.

**Of both sides together** (network.stet), for any order of calls, restarts, leaving and changes of cap, with any packet lost, delayed or repeated, and with neighbors who send anything at all:
- The two accounts agree. Each unit that the relay counts as a sender's to use is in just one place: with that sender, or in one packet on its way. (11) So once the relay has started a sender's new life, no unit is left with an earlier one.
- (1) A sender places a block only in its own extents, on bytes that the relay doesn't hold and that no other block is on its way to.
- (2) An extent stays its sender's for as long as that sender could use any of it, or has a block on its way there. No neighbor's packet can take it.
- (2, 11) A leaving sender's last packet is its *farewell*. By the time the relay accepts that, it has accepted the packet of every block that the sender placed. The sender then has no extent, no place in line and nothing set aside, and it isn't `:left` any sooner.

These are about a sender's running life and the relay that it belongs to. They take it that the two sides have the same `Layout`, that each restart raises the life, and that your link damages no packet and lets nobody else use that sender's id or pose as the relay.

**Of each call,** whatever packet it's given:
- (1) A block has its packet's offset and bytes, and shares no unit with another. It stays held and reads the same until it's itself freed, whatever else is received, transmitted or freed, and so whoever comes to have its extent, restarts or leaves.
- (1) A notice of freeing names only units that were freed in its sender's extents, and not yet reported. A sender makes free only the units that a new grant or notice of freeing names.
- (2) An extent leaves its sender only if it was recalled, and a new packet from that sender names it as given up and hands back every unit there that was that sender's to use. The only other ways are the sender's farewell, and the start of its new life.
- (3) Receiving a packet twice in a row leaves either side exactly as receiving it once did. A later repeat brings no block, and changes no extent, byte or free room. It may still prompt a receipt, or bring a newer one that lets waiting notices out or ends a sender's leaving.
- (6) The relay stores a block only in an extent of its sender's, and a packet that's refused has no effect.
- (6) Whatever packets came before, `receive` and `next_packet` on either side, `place` and `set_cap` never panic, until one link has carried 2^56 packets. Nor do `read` and `free`, given a block that the relay holds.
- (9) At most half of the extents, rounded up, are set aside at once.
- (10) Neither side forgets the highest life that it has accepted a packet from, and each refuses every packet of an earlier one.
- (8, 11) The relay starts a sender's new life only on a packet that gives the relay's `Layout`. It then takes back every extent of the earlier lives. A packet meant for an earlier relay starts no life: whatever its sender's `Layout`, it shuts that sender's earlier lives out, and frees none of their extents.
- (13) Nothing that's granted, traded or set aside takes a sender over its cap. One that's over a lowered cap gains no extent, and has none set aside. A new life starts within its cap.
- Only `set_cap` changes a cap, and only for the id that it's given. For an id that isn't admitted, it changes nothing.
- (14) Senders at their caps don't block the line. Once the relay has served it, nobody is still in it who's under its cap and has asked for room that a spare extent has. No extent is chosen to be recalled for a sender at its cap, unless it has one set aside and the chosen one has the room that it would trade for. It's only tested that the line is served for smaller blocks whenever it should be. An extent that's set aside isn't spare, so a sender at its cap can still keep that room from its neighbors.
- (16) After every call of the relay, no spare extent has room for the largest block that a sender in line has asked for, unless extents that it has been granted take up its cap. It's only tested that a sender gets in line with the right need, and that those who are served get room.
- (5) An active sender doesn't stop asking for a refused block's room on receiving a packet, unless that packet raises its `free_bytes` or it has an empty extent.
- A life that's due to be told of the relay's restart stays so whatever is received, unless that's from a higher life. It's only tested that the answer is then transmitted.
- A packet for another life of the relay brings no block, and changes no extent. A sender that isn't active places nothing, and one that's `:left` or `:relay_restarted` transmits nothing.
- A packet's header, a block's place and bytes, and a notice's ranges read back as they were written.

## What's only tested
A side that refused every packet would keep most of what's proved. So it's tests, against a model with a flag for each byte, under generated loss, repetition and reordering, that show:
- An honest packet is never refused, except as `:wrong_life` after a restart.
- (4) Every block arrives once, with the bytes that were placed, unless a restart cuts it off. None arrives twice. Once packets get through, each sender has just the free units of its extents.
- (5) A waiting sender gets room, whether it tries again when its `free_bytes` rises or twice in each `idle_after`.
- (11) A leaving sender comes to be `:left`, one that tries a block learns of a new relay, and all the room can be used again afterward.
- Once packets get through, a sender has no more extents than a lowered cap.
- A packet for an earlier relay is answered by the relay's next packets.
- A whole run is the same if every packet is received twice.

Over a perfect link, tests also show that:
- (5) A newcomer isn't held up by its neighbors' old requests, and has room within 20 seconds if its block fits beside a kept one. A large block is placed however many small ones compete with it (tests/sharing.tests and tests/handovers.tests).
- (9) Room is set aside only for a block that doesn't fit, and long-held blocks leave half of the extents in use.
- (8) A sender with another `Layout` is refused, and its neighbors' blocks arrive just as they would without it (tests/layouts.tests).

tests/restarts.tests, tests/leaving.tests and tests/new_relay.tests show that a restart ends a sender's place in line and frees what was set aside, how soon that room is used again, what the relay still sends to a life that's over, and what `unconfirmed` gives.

tests/caps.tests shows which extras are taken back, that a raised cap is soon used, that waiting at a cap takes few packets, and (14) that a neighbor places the same blocks as if the senders at their caps, and their extents, weren't there. tests/trades.tests shows what's traded and when, and tests/sleepers.tests how long a newcomer waits among sleepers.

Other tests cover which extents are granted and recalled, when packets go out, that a sender takes the lowest place that fits, that notices have as few ranges as they can, and that the bytes follow the format's description. That each call comes to an end isn't proved either.

Forgers are tested as well as proved against. One competes with honest senders for extents (tests/rival.tests) and one poses as the relay (tests/false_relay.tests), and both hold back receipts until the other side's link is full.

## What's checked at run time
`owner_of` panics if there's no such extent. A cap below 1 doesn't compile, or panics if it's only known at run time, so convert one from outside with `Cap.of`. (7) `read` and `free` check on every call, before anything changes, that the block has this relay's id. That's a random 64-bit number, which `Relay.new` draws from `Random`. So two relays can't tell their blocks apart once in 2^64 pairs, or if a fake `Random` gives them the same bytes.

## Speed and memory
bench/main.stet times a block's whole round, with both sides in one process and blocks of about 100 bytes. It takes about 100 ns with 8 senders and 64 KB, and 150 to 400 ns with 1,000 senders and up to 64 MB. With blocks freed in random order, notices and receipts cost 1 to 2 bytes a block.

Freeing a block, or granting an extent, takes about as long however many extents are spare. Freeing a million blocks in 16 MB takes about 0.1 seconds, whoever is waiting. Refilling a half-freed region with 100-byte blocks takes about 0.2 seconds at 64 MB, and 1.5 at 256 MB. (15) That isn't proved: test/stalls.stet times it, with generous limits. A block that fits nowhere does cost a little for each extent that's set aside for it, and again when those become spare.

Beside its region, the relay needs 48 bytes for each extent, a map entry for each that's set aside and at most one for each recall for a waiting sender, and about 1 KB for each sender. It needs nothing for each block but the `Block` that you keep, and (12) no more after five million restarts than after one. A sender's restart or farewell takes one pass over the extents, which is about 10 µs for 16,384 and 20 ms for the most that there can be, and up to 20 ns more for each extent that it had. Lowering a cap takes about one such pass, and a sort of the sender's extents. A sender that waits at its cap costs one every `resend_after`, like any that waits. A sender needs 17 bytes for each of the region's extents, and keeps a copy of its last 64 packets.
