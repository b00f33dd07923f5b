# Reviews

## 2027-01-09, of ace41f8
I read both sides' code, and called the package from programs of my own, made with `stet build`.

- **Random runs.** There were 6,000, of 25 minutes each, with 1 to 5 senders and 1 to 80 extents. They had up to half of the packets lost, repeats, 6 seconds of jitter, changing caps, leaving, and restarts of both sides, and then a good link. Every block was freed within 30 seconds. None was changed or received twice, or lost except to a restart. No room was lost, no grant passed a cap, no sender starved, and no honest packet was refused except as `:wrong_life`.
- **By hand.** I tried caps together with kept blocks, restarts and silence, and the gaps that README.md and NOTES.md name. I timed the same work with and without a cap, in regions of up to 262,144 extents. Forged packets I left to the proofs and the existing tests.

Below, units are 16 bytes, the timing is the default, and no packet is lost.

### Bugs
**1. A capped sender with no extents can't place a small block, though most of the relay is empty.**
- *Input.* There are 16 extents. Sender 1's cap is 4, and it places four 1,024-byte blocks, which the relay keeps. Sender 2, with no cap, places twelve, which the relay frees, and a minute passes. Sender 1 restarts with life 1, and tries a 50-byte block each second.
- *Right answer.* It's placed within seconds, in one of sender 2's twelve idle extents. Rule 5 says that a newcomer needn't wait for kept blocks if its own fits in an extent that isn't set aside, and one extent is within its cap. If the cap is lifted before the restart, the first block is placed after a second.
- *What happened.* Every try got `:no_room` for an hour. Sender 1 had no extent, and nothing was recalled.
- *Also.* If sender 1 leaves instead, a new sender 3 fares the same with a cap of 1, 2 or 4. It still places nothing once sender 2 has left too, and twelve extents are empty and spare. With a cap of 5, it places its first after a second.
- This is close to the open question in NOTES.md, since the ticket does let what's set aside count toward a cap. But that question and README.md warn only of a cap of 1 and a large block, and the ticket doesn't ask for a whole cap to be spent on full extents.

**2. Freeing blocks takes minutes while a sender waits at a lowered cap.**
- *Input.* There are 16,384 extents (16 MB). One sender fills them with 1,048,576 blocks of 16 bytes. Its cap is set to 4, and it goes on trying until it has given up the extras. The relay then frees every block, in random order.
- *Right answer.* Well under a second. It takes 30 ms if no cap is set, and 70 ms if the sender has left. README.md says that a sender waiting at its cap costs one pass over the extents every `resend_after`, and no simulated time passes here.
- *What happened.* The calls of `free` took 298 seconds. With 4,096 extents they took 13 s against 6 ms, and with 16,384 extents of 100-byte blocks, 1.9 s against 4 ms. Freeing in the order of arrival is fast.

**3. Granting many partly used extents stops the relay for minutes.** This needs no cap.
- *Input.* There are 262,144 extents (256 MB). Sender 1 fills them with 100-byte blocks, and leaves. The relay frees a random half of the blocks. Sender 2 then places 100-byte blocks until the region is full again.
- *Right answer.* A second or two. Filling the empty region, with twice as many blocks, took 2.2 s.
- *What happened.* It took 347 seconds, and one exchange of packets took 112. With 65,536 extents it took 15 s, of which one exchange took 4.8. That's 52 µs a block in a region of 64 MB, for which README.md's benchmark gives 150 to 400 ns.

### Gaps for the owner to decide
These follow the ticket or are already written down, but could hurt a user.
- **A capped sender never trades an extent that has someone else's kept block.** With a cap of 1, a sender placed 16 bytes beside a kept block of a sender that had left. Its own was freed. It then placed no 1,024-byte block in an hour, while 15 extents were empty and spare. The open question in NOTES.md covers only extents that are set aside.
- **A cap that's set too late does nothing.** A sender took all 16 extents and fell silent. Its blocks were freed, and it was capped at 1. Its neighbor placed nothing in an hour.
- **A late first request** got an extent from a new relay for a sender that had left, as README.md says. The relay also repeated that grant 1,800 times in an hour, which README.md doesn't mention.
- **A reused life gives the sender no sign.** It placed nothing in ten minutes, and `is_settled` was true.
- **A very large recall is slow just after many frees.** Two senders had 131,072 extents each. One fell silent, and its blocks were freed. Recalling its extents for the other took 15 s. With 8,192 each, it took 54 ms.

README.md also warns that a large block may wait for good once half of the extents are set aside around kept blocks. In my two tries it was placed, in another extent that had cleared.
