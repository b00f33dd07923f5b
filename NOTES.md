# Notes

## Open questions about the spec
None.

## Rules that must always hold
1. A sender never reuses bytes that the relay still holds. So a block reads the same until it's freed, however often its extent changes hands, and whichever senders restart or leave.
2. An extent goes to someone else only after its sender has confirmed giving it up, and never while that sender could use any of it or has a block on its way there. A sender confirms that by answering a recall, by leaving, or by the first packet that's accepted from a higher life. An earlier life's block is then no longer on its way, since it's refused. There's no timeout, so a silent sender keeps its extents for as long as the relay runs.
3. Receiving any notice twice has the same effect as receiving it once.
4. Every block that's placed arrives once, as long as some packets get through and neither side restarts, even if its sender is leaving. None arrives twice. After it's freed, its bytes are spare, or go to just the sender that then has its extent.
5. A sender that needs room gets some, within its cap, as long as its neighbors answer, their blocks and its own get freed, and its program tries again as soon as `free_bytes` rises or at least twice in each `idle_after`. A newcomer needn't wait for kept blocks if its own fits beside them, in an extent that isn't set aside. Neighbors' small blocks don't starve a large one.
6. No packet, however wrong, crashes either side or lets a sender write outside its own extents.
7. A block can be read and freed only at the relay that received it. Any other panics before anything changes.
8. A sender whose `Layout` isn't the relay's is never granted anything, causes no recall, and ends no earlier life.
9. Apart from waits for packets, free room is kept out of use only to clear a place for a waiting sender's block, and in at most half of the extents, rounded up.
10. Once a side has accepted a packet from a life, no packet from an earlier one changes anything there, however late or often it comes.
11. Restarting and leaving lose no room, and give no byte to two senders. A life that has ended or left has no extent, no place in line and nothing set aside. The one exception is the late first request that README.md describes, since a first request costs no extra round trip.
12. The relay's memory doesn't grow with restarts.
13. Nothing that's granted, traded or set aside takes a sender over its cap.
14. A sender that's waiting at its cap holds up no neighbor, and what's spare because of its cap is open to any that's under its own. A recall of an extent for it to trade for doesn't count.
15. Freeing a block, or granting an extent, takes about as long however many extents are spare.
16. What's set aside for a sender never keeps it from a spare extent that has room for its largest waiting block.

## Other rules
These use README.md's terms. Grants and recalls travel in notices too, and a *receipt* says which packets have arrived. A sender is *turned down* by a grant of nothing, which ends its request.

### Placing and asking
- A sender takes the lowest place that fits, and an empty block takes one unit. It asks for more room when a block doesn't fit, or when placing one leaves under a quarter of its room free.
- Its largest refused block counts as waiting until one as large is placed, or its program has tried only smaller ones for `idle_after`. If what it needs changes while it waits, it tells the relay after `resend_after`.
- A waiting sender is turned down if it has an idle extent, or if one of its extents is recalled for a neighbor. It asks again at once if it has no empty extent, and is low on room or has a refused block waiting. Otherwise it asks when it next needs to. The same goes for a grant whose extents were all recalled before it arrived.

### Granting and setting aside
- The waiting sender with the fewest extents is served first. A grant doubles its extents, but stops at its cap, and takes at most half of the spare ones, rounded up. It takes the roomiest, and none where the sender's smallest refused block wouldn't fit. If it asked ahead of need, one free unit will do.
- Having an extent set aside counts as a sender's turn in line, and it's granted that extent once its largest block fits. It may have several set aside, but after the first it takes any that suits its smaller blocks. `owner_of` gives none for one that's set aside.
- What's set aside for a sender becomes spare when it restarts or leaves, when it needs less, when it's granted room for its largest block, or when it has been out of line for `idle_after` and another sender waits.

### Recalling
- Extents are recalled only from a sender that's over its cap, or while one that's under its cap, or can trade, waits and no spare one suits it. Those idle longest go first, but senders with unanswered recalls are tried last.
- While a sender waits, more is recalled for it every `idle_after`. For each sender that has left one of those recalls unanswered, one extent is also recalled from a sender that hasn't. That starts afresh with each request.
- Once a sender has waited for `idle_after`, an extent that's in use is recalled from a sender with at least two more, or from anyone if it has none. That isn't done while a sender with no unanswered recall has an idle extent, or to a sender within `idle_after` of its last grant.
- An extent counts as its sender's, and isn't idle, whoever placed the blocks in it. So a sender that has its share may have to wait for those to be freed, and gets nothing from busy neighbors who have only theirs.
- Of the extents in use, one that has room for the waiter's blocks is recalled first. One that has none isn't recalled while half of all the extents, rounded up, are recalled, spare or set aside, and hold blocks.
- A recall can't be declined or withdrawn, even by raising a cap again. The sender stops using the extent. It gives it up once the relay has confirmed its blocks there and every earlier notice has arrived, or at once if it's empty. What's freed there after the recall goes to the next owner.

### Caps
- A sender at its cap keeps its place in line, and is turned down only when any other would be.
- A trade answers a request with the roomiest spare extent. Of those set aside, the one with the most units held becomes spare in its place. An extent is recalled for a trade just when it would be for a sender under its cap, and one at a time while recalls are answered.
- When a cap is lowered, the extras that are set aside are spare at once, and the rest are recalled. Of each kind, those with the fewest units held go first, and recalls that are under way count toward those needed. A grant that has yet to be put in a notice still goes out, and the extras are chosen straight afterward.

### Lives and leaving
- A sender whose life is above 0 makes itself known by its first request, or by a greeting if it has none to send, and isn't settled until that's confirmed. A higher life that begins with any packet that doesn't give its `Layout` is refused as `:wrong_life`.
- A leaving sender answers recalls until its last block is confirmed, and then gives up its extents and its place in line together. A sender that isn't `:active` has no `free_bytes`, and asking for room or leaving does nothing. One that's `:left` stays so even if the relay restarts.
- The relay sends nothing more to a life that has ended. To one that has left, it sends only a receipt for a packet of its own.
- A packet for another life than its receiver's is refused as `:wrong_life`, unless it's for an earlier life of the relay. That's answered at once, by a receipt that isn't repeated, and several that arrive together share one. It frees nothing, but its sender's earlier lives are refused from then on.
- So that it learns of a new relay, a waiting sender repeats its receipt once it has transmitted nothing for `idle_after`, if its program has tried or asked again meanwhile. The relay that it belongs to doesn't answer.

### Packets
- A sender can be 64 packets ahead of its oldest unconfirmed one, and the relay 8 for each sender. A notice has at most 32 ranges, in at most 32 extents. The senders take turns at the relay's packets.
- A repeated packet is confirmed again, since the first receipt may have been lost. It may also bring a newer receipt, which lets waiting notices out or ends a sender's leaving. A refused packet's number can still be used.
- An extent can't be recalled until its grant has been put in a notice, or given up until its recall has. Only a forger would try that, and it's refused as `:not_recalled`. Likewise, a sender refuses a grant or a recall of an extent as `:contradictory` until its own confirmation is in a notice.
