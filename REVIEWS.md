# Reviews
These have since been mended: all three of the first review's bugs, the second's bug 3, and its gap about sleeping senders. The second's bug 1 is settled by README.md's rule for trying again. The rest stay, as limits.

## 2027-01-09, of ace41f8
I read both sides' code, and called the package from programs of my own, made with `stet build`.

- **Random runs.** There were 6,000, of 25 minutes each, with 1 to 5 senders and 1 to 80 extents. They had up to half of the packets lost, repeats, 6 seconds of jitter, changing caps, leaving, and restarts of both sides, and then a good link. Every block was freed within 30 seconds. None was changed or received twice, or lost except to a restart. No room was lost, no grant passed a cap, no sender starved, and no honest packet was refused except as `:wrong_life`.
- **By hand.** I tried caps together with kept blocks, restarts and silence, and the gaps that README.md and NOTES.md name. I timed the same work with and without a cap, in regions of up to 262,144 extents. Forged packets I left to the proofs and the existing tests.

Below, units are 16 bytes, the timing is the default, and no packet is lost.

### Bugs
**1. A capped sender with no extents can't place a small block, though most of the relay is empty.**
- *Input.* There are 16 extents. Sender 1's cap is 4, and it places four 1,024-byte blocks, which the relay keeps. Sender 2, with no cap, places twelve, which the relay frees, and a minute passes. Sender 1 restarts with life 1, and tries a 50-byte block each second.
- *Right answer.* It's placed within seconds, in one of sender 2's twelve idle extents. Rule 5 says that a newcomer needn't wait for kept blocks if its own fits in an extent that isn't set aside, and one extent is within its cap. If the cap is lifted before the restart, the first block is placed after a second.
- *What happened.* Every try got `:no_room` for an hour. Sender 1 had no extent, and nothing was recalled.
- *Also.* If sender 1 leaves instead, a new sender 3 fares the same with a cap of 1, 2 or 4. It still places nothing once sender 2 has left too, and twelve extents are empty and spare. With a cap of 5, it places its first after a second.
- This is close to the open question in NOTES.md, since the ticket does let what's set aside count toward a cap. But that question and README.md warn only of a cap of 1 and a large block, and the ticket doesn't ask for a whole cap to be spent on full extents.

**2. Freeing blocks takes minutes while a sender waits at a lowered cap.**
- *Input.* There are 16,384 extents (16 MB). One sender fills them with 1,048,576 blocks of 16 bytes. Its cap is set to 4, and it goes on trying until it has given up the extras. The relay then frees every block, in random order.
- *Right answer.* Well under a second. It takes 30 ms if no cap is set, and 70 ms if the sender has left. README.md says that a sender waiting at its cap costs one pass over the extents every `resend_after`, and no simulated time passes here.
- *What happened.* The calls of `free` took 298 seconds. With 4,096 extents they took 13 s against 6 ms, and with 16,384 extents of 100-byte blocks, 1.9 s against 4 ms. Freeing in the order of arrival is fast.

**3. Granting many partly used extents stops the relay for minutes.** This needs no cap.
- *Input.* There are 262,144 extents (256 MB). Sender 1 fills them with 100-byte blocks, and leaves. The relay frees a random half of the blocks. Sender 2 then places 100-byte blocks until the region is full again.
- *Right answer.* A second or two. Filling the empty region, with twice as many blocks, took 2.2 s.
- *What happened.* It took 347 seconds, and one exchange of packets took 112. With 65,536 extents it took 15 s, of which one exchange took 4.8. That's 52 µs a block in a region of 64 MB, for which README.md's benchmark gives 150 to 400 ns.

### Gaps for the owner to decide
These follow the ticket or are already written down, but could hurt a user.
- **A capped sender never trades an extent that has someone else's kept block.** With a cap of 1, a sender placed 16 bytes beside a kept block of a sender that had left. Its own was freed. It then placed no 1,024-byte block in an hour, while 15 extents were empty and spare. The open question in NOTES.md covers only extents that are set aside.
- **A cap that's set too late does nothing.** A sender took all 16 extents and fell silent. Its blocks were freed, and it was capped at 1. Its neighbor placed nothing in an hour.
- **A late first request** got an extent from a new relay for a sender that had left, as README.md says. The relay also repeated that grant 1,800 times in an hour, which README.md doesn't mention.
- **A reused life gives the sender no sign.** It placed nothing in ten minutes, and `is_settled` was true.
- **A very large recall is slow just after many frees.** Two senders had 131,072 extents each. One fell silent, and its blocks were freed. Recalling its extents for the other took 15 s. With 8,192 each, it took 54 ms.

README.md also warns that a large block may wait for good once half of the extents are set aside around kept blocks. In my two tries it was placed, in another extent that had cleared.

## 2027-01-09, second review, of eba46ac
I looked where the first review didn't, from a program of my own that took the package by `stet add`. README.md's example, the demo and the benchmark all run.

- **Long waits.** There were 1,200 random runs of an hour, with 2 to 31 senders, 1 to 40 extents, caps, loss, and blocks of mixed sizes that were freed within 40 seconds. I looked for a block that waited 40 minutes. The only ones were of the kind in the first gap below.
- **Odd settings.** There were 2,000 runs with another `Timing` on each side (from 0 to forever), lives up to the highest, units of 1 to 1,000 bytes, empty and oversized blocks, and as little as one packet transmitted at a time. As many blocks arrived as were placed, none changed, and every sender finished leaving. With the oddest timings some took over ten minutes to leave, and with the default none did.
- **Forged packets.** In 1,000 runs, a capped sender's packets were altered or cut short. Nothing panicked, it never passed its cap, and its neighbor kept placing blocks.
- **By hand.** I tried senders that seldom retry, sleeping senders, thousands of senders, and large regions that are nearly full.

Below, units are 16 bytes, the timing is the default, no packet is lost, and a round trip takes at most a second.

### Bugs
**1. A sender that retries once a minute never places a block beside a busy neighbor.**
- *Input.* There are 16 extents, and no caps. Sender 1 tries a 1,024-byte block each second, and the relay frees each after 20 seconds. After a minute, sender 2 starts to try a 50-byte block once a minute. Both pass their packets four times a second.
- *Right answer.* It's placed within a few tries. Rule 5 says that a sender that needs room gets some if its neighbors answer and their blocks get freed. After `:no_room`, README.md says only to "try again later". The one deadline that it gives is for a large block that's tried among smaller ones.
- *What happened.* All 60 tries in an hour got `:no_room`. Sender 2 was granted an extent 60 times, and had lost it by its next try each time. Trying every 5 minutes, it placed none of 12. Every 25 seconds it placed 8 of 144, and every 10 seconds, 358 of 360.
- The spec does want idle extents recalled, and timing.stet says that `idle_after` should give a sender time to use a grant. But nothing tells a caller that a slow retry, or a growing backoff, can shut it out for good.

**2. A newcomer waits for minutes in a large, nearly full region, though its block fits and its neighbor answers.**
- *Input.* There are 16,384 extents (16 MB), and no caps. Sender 1 fills them with 16-byte blocks, and leaves. The relay frees a random tenth, and keeps the rest. Sender 2 then tries one 16-byte block each second, and each is freed after 30 seconds. A minute later, sender 3 starts to try one each second.
- *Right answer.* It's placed within 20 seconds, as README.md says of a newcomer whose block fits beside a kept one. It takes 12 with 1,024 extents, or if sender 3 starts after 15 minutes instead.
- *What happened.* It took 217 seconds. When sender 3 started, sender 2 had placed just 60 blocks, and had 16,364 extents. Capping it at 64 at that moment didn't shorten the wait.
- *Also.* With 65,536 extents it took 1,025 seconds. With 16,384, a fifth freed and 30 tries a second from sender 2, it took 466.
- These are simulated seconds, so this isn't the first review's bug 3. The whole wait of 217 took under 3 seconds to compute.

**3. One sender waiting with a large block makes the relay hundreds of times slower.** This is like the first review's bug 2, but needs no cap, so check it when that's mended.
- *Input.* There are 16,384 extents. Sender 1 fills them with 1,048,576 blocks of 16 bytes, and leaves. The relay frees them in random order, 10,000 each second. Meanwhile sender 2 tries a 1,024-byte block each second.
- *Right answer.* A few seconds of work at most. It takes 0.15 s without sender 2, and 2.6 s if its blocks have 16 bytes.
- *What happened.* It took 84 s, and 89 s in a second run, for 105 simulated seconds in which 14 blocks were placed. With 65,536 extents of 100-byte blocks it took 37 s against 0.06 s, and one exchange of packets took 5 s.

### Gaps for the owner to decide
- **A sender's own small blocks can starve its large one for good.** It tried a 1,024-byte block first each second, as README.md advises, and then one of 50 bytes. With a cap of 1 and every block freed after 5 seconds, it placed no large one in an hour. Nor did it when alone and uncapped in 16 extents, with ten small ones a second that were freed after 30. NOTES.md says only that it may have to wait until its own blocks are freed, and they all were.
- **Each sleeping sender adds 10 seconds to the first newcomer's wait,** and caps don't help. Eight senders with a cap of 1 each placed a block and fell silent. A ninth, which answered, had the other eight extents, all idle. A newcomer waited 82 seconds. With 300 sleepers in 1,024 extents, it waited 50 minutes. That follows NOTES.md's order of recalls, but README.md doesn't warn of it.
- **A crowd of newcomers stalls the relay.** When 1,000 asked at once, and one sender had every extent idle, one exchange of packets took 1 s with 16,384 extents, and 22 s with 262,144.
- **Admitted senders cost time even if they never transmit.** One sender placed 100,000 blocks, and the relay's `next_packet` was called after each, as README.md says. That took 0.02 s with one id admitted, 1.4 s with 1,000 and 18 s with 10,000. README.md's section on speed doesn't mention it.
