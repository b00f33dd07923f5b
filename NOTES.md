# Notes

## Open questions about the spec
None.

## Rules that must always hold
1. A sender never reuses bytes that the relay still holds. So a block reads the same until it's freed, however often its extent changes hands, and whichever senders restart or leave.
2. An extent goes to someone else only after its sender has confirmed giving it up, and never while that sender could use any of it or has a block on its way there. A sender confirms that by answering a recall, by leaving, or by the first packet that's accepted from a higher life. An earlier life's block is then no longer on its way, since it's refused. There's no timeout, so a silent sender keeps its extents for as long as the relay runs.
3. Receiving any notice twice has the same effect as receiving it once.
4. Every block that's placed arrives once, as long as some packets get through and neither side restarts, even if its sender is leaving. None arrives twice. After it's freed, its bytes are spare, or go to just the sender that then has its extent.
5. A sender that needs room gets some, within its cap, as long as its neighbors answer, their blocks and its own get freed, and its program tries again as soon as `free_bytes` rises or at least twice in each `idle_after`. A newcomer needn't wait for kept blocks if its own fits beside them, in an extent that isn't set aside. Neighbors' small blocks don't starve a large one.
6. No packet, however wrong, crashes either side or lets a sender write outside its own extents.
7. A block can be read and freed only at the relay that received it. Any other panics before anything changes.
8. A sender whose `Layout` isn't the relay's is never granted anything, causes no recall, and ends no earlier life.
9. Apart from waits for packets, free room is kept out of use only to clear a place for a waiting sender's block, and in at most half of the extents, rounded up.
10. Once a side has accepted a packet from a life, no packet from an earlier one changes anything there, however late or often it comes.
11. Restarting and leaving lose no room, and give no byte to two senders. A life that has ended or left has no extent, no place in line and nothing set aside. The one exception is the late first request that README.md describes, since a first request costs no extra round trip.
12. The relay's memory doesn't grow with restarts.
13. Nothing that's granted, traded or set aside takes a sender over its cap.
14. A sender that's waiting at its cap holds up no neighbor, and what's spare because of its cap is open to any that's under its own. A recall of an extent for it to trade for doesn't count.
15. Freeing a block, or granting an extent, takes about as long however many extents are spare.
16. What's set aside for a sender never keeps it from a spare extent that has room for its largest waiting block.

## Other rules
- A sender whose life is above 0 makes itself known by its first request, or by a greeting if it has none to send yet. It isn't settled until that's confirmed.
- A higher life has to begin with a packet that gives its `Layout`, as an honest sender's does. Any other is refused as `:wrong_life`.
- The relay sends nothing more to a life that has ended. To one that has left, it sends only a receipt for a packet of its own.
- A leaving sender gives up all of its extents and its place in line together, once its last block is confirmed. Until then it answers recalls, and asks for nothing.
- A sender that has left stays `:left` even if the relay restarts, and transmits nothing more.
- A packet for an earlier life of the relay is answered at once, by a receipt that isn't repeated. Several that arrive together share one, and only a packet from a higher life cancels it. It frees nothing, but makes its sender's life known, so packets from that sender's earlier lives are refused from then on.
- A sender that's waiting for room repeats its receipt once it has transmitted nothing for `idle_after`, if its program has tried or asked again meanwhile. That's how it learns of a new relay. The relay that it belongs to doesn't answer.
- A block's packet grows by two bytes at most while both lives are under 128, and not at all while both are 0.
- Extents that are in use may be recalled, so that a busy sender can't shut its neighbors out.
- A sender whose own held blocks leave no place for a large one may have to wait until they're freed. It gets nothing from busy neighbors who have only their share.
- An extent counts toward its sender's share, and isn't idle, whoever placed the blocks in it. So a sender that has its share may also have to wait for blocks that came with its extents.
- Blocks are numbered and sent again, like notices.
- Blocks reach the relay's program in the order they arrive, which may not be the order they were placed.
- An empty block takes one unit.
- A sender takes the lowest place that fits. It asks for more room when a block doesn't fit, or when placing one leaves under a quarter of its room free.
- The waiting sender with the fewest extents is served first. A grant doubles its extents, but stops at its cap, and takes at most half of the spare ones, rounded up. It takes the roomiest, and none where the smallest block that the sender was refused wouldn't fit. If it asked ahead of need, one free unit will do.
- If no spare extent has room for the largest block that the sender was refused, one is set aside for it. That counts as its turn in line, and it's granted the extent once that block fits. It may have several set aside, but after the first it takes any that suits its smaller blocks. `owner_of` gives none for an extent that's set aside.
- A sender's largest refused block counts as waiting until one as large is placed, or the program has tried only smaller ones for `idle_after`. If what it needs changes while it waits, it tells the relay after `resend_after`.
- An extent stays set aside however long its blocks are kept, even where one that's in use would have cleared sooner.
- What's set aside for a sender goes back to being spare when it restarts or leaves, when it needs less, when it's over a lowered cap, when it's traded away, when it's granted room for its largest block, or when it has been out of line for `idle_after` and another sender waits.
- Extents are recalled only from a sender that's over its cap, or while one that's under its cap, or can trade, waits and no spare one suits it.
- A waiting sender is turned down, by a grant of nothing, if it has an idle extent or one of its extents is recalled for a neighbor. It loses its place in line. It asks again at once if it has no empty extent, and is low on room or has a refused block waiting. Otherwise it asks when it next needs to. The same goes for a grant whose extents were all recalled before it arrived.
- An extent is idle once it has been empty for `idle_after`. Those idle longest are recalled first, but senders with unanswered recalls are tried last.
- While a sender waits, more is recalled for it every `idle_after`. For each sender that has left one of those recalls unanswered, one extent is also recalled from a sender that hasn't. That starts afresh with each request.
- Once a sender has waited for `idle_after`, an extent that's in use is recalled from a sender with at least two more, or from anyone if it has none. That isn't done while a sender with no unanswered recall has an idle extent. A sender is safe from it for `idle_after` after each grant.
- Of the extents in use, one that has room for the waiter's blocks is recalled first. One that has none isn't recalled while half of all the extents, rounded up, are recalled, spare or set aside, and hold blocks.
- A cap counts a sender's extents, those set aside for it, and those recalled that it hasn't yet given up. It lasts through the sender's restarts and leaving, and a new relay has none.
- A sender at its cap keeps its place in line, and is passed over until it can trade or is under its cap again. It's turned down only when any other would be.
- A trade answers a request with one extent, the roomiest that's spare. Of those set aside, the one with the most units held goes. While recalls are answered, they're made for a trade one extent at a time.
- When a cap is lowered, the extras that are set aside are spare at once, and the rest are recalled. Of each kind, those with the fewest units held go first. Recalls that are under way count toward those that are needed.
- If a sender's cap is lowered while a grant to it has yet to be put in a notice, that grant still goes out, and the extras are chosen and recalled straight afterward.
- A recall can't be declined or withdrawn, even by raising a cap again. The sender stops using the extent. It gives it up once the relay has confirmed its blocks there and every earlier notice has arrived, or at once if it's empty. What's freed there after the recall goes to the next owner.
- An extent can't be recalled until its grant has been put in a notice, or given up until its recall has. Only a forger would try that, and it's refused as `:not_recalled`. Likewise, a sender refuses a grant or a recall of an extent as `:contradictory` until its own confirmation is in a notice.
- A sender can be 64 packets ahead of its oldest unconfirmed one, and the relay 8 for each sender. A packet is repeated every `resend_after` until it's confirmed, with no limit.
- A repeated packet is confirmed again, since the first receipt may have been lost. That's its only effect.
- A notice has at most 32 ranges, in at most 32 extents.
- A packet that's refused has no effect, and its number can still be used.
