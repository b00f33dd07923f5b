# Notes

## Open questions about the spec
- **How long may a long-held block make others wait?** A recalled extent is out of use until its last block is freed, and so up to half of the extents can be, with waiting senders left waiting. The alternative is a notice that withdraws a recall.

## Rules that must always hold
1. A sender never reuses bytes that the relay still holds, so a block reads the same until it's freed.
2. A recalled extent goes to someone else only after its sender has confirmed giving it up.
3. Receiving any notice twice has the same effect as receiving it once.
4. Every block that's placed arrives once, and its bytes come back after it's freed, as long as some packets get through.
5. A sender that needs room gets some, as long as its neighbors answer, and their blocks and its own get freed.
6. No packet, however wrong, crashes either side or lets a sender write outside its own extents.
7. A block can be read and freed only at the relay that received it. Any other panics before anything changes.
8. A sender whose `Layout` isn't the relay's is never granted anything, and causes no recall.

## Other rules
- A silent sender keeps its extents for as long as the relay runs, with no timeout. A sender that restarts counts as one that has gone silent.
- Extents that are in use may be recalled, so that a busy sender can't shut its neighbors out.
- A sender whose own held blocks leave no place for a large one may have to wait until they're freed. It gets nothing from busy neighbors who have only their share.
- Blocks are numbered and sent again, like notices.
- Blocks reach the relay's program in the order they arrive, which may not be the order they were placed.
- An empty block takes one unit.
- A sender takes the lowest place that fits. It asks for more room when a block doesn't fit, or when placing one leaves under a quarter of its room free.
- The waiting sender with the fewest extents is served first. A grant doubles its extents, but takes at most half of the spare ones, rounded up.
- Extents are recalled only while a sender waits and none is spare.
- A waiting sender is turned down, by a grant of nothing, if it has an idle extent or one of its extents is recalled. It loses its place in line. It asks again at once if it's low on room and has no empty extent, and otherwise when it next needs to.
- An extent is idle once it has been empty for `idle_after`. Those idle longest are recalled first, but senders with unanswered recalls are tried last.
- Once a sender has waited for `idle_after`, an extent that's in use is recalled from a sender with at least two more, or from anyone if it has none. A sender is safe from that for `idle_after` after each grant.
- No extent that's in use is recalled while half of all the extents, rounded up, have been recalled and still hold blocks.
- A recall can't be declined or withdrawn. The sender stops using the extent, and gives it up when its last block has been freed.
- An extent can't be given up until its recall has been put in a notice. Only a forger would try, and it's refused as `:not_recalled`. Likewise, a sender refuses a grant or a recall of an extent as `:contradictory` until its own confirmation is in a notice.
- A sender can be 64 packets ahead of its oldest unconfirmed one, and the relay 8 for each sender. A packet is repeated every `resend_after` until it's confirmed, with no limit.
- A repeated packet is confirmed again, since the first receipt may have been lost. That's its only effect.
- A notice has at most 32 ranges, in at most 32 extents.
- A packet that's refused has no effect, and its number can still be used.
