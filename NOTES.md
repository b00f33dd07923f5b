# Notes

## Open questions about the spec
- **What becomes of the extents of a sender that never answers again?** The spec lets an extent change hands only after its sender confirms, so they stay with it for as long as the relay runs. There's no timeout and no eviction.
- **What if no extent is ever idle?** Recalling only idle extents would let one busy sender shut its neighbors out for good. So after a wait, the relay also recalls an extent that's in use from a sender with more than its share. It changes hands only once it's empty and its sender has confirmed.
- **Can blocks be lost or repeated too?** The spec says so only of notices. They cross the same link, so blocks are numbered and sent again in the same way.

## Rules that must always hold
1. A sender never reuses bytes that the relay still holds, so a block reads the same until it's freed.
2. A recalled extent goes to someone else only after its sender has confirmed giving it up.
3. Receiving any notice twice has the same effect as receiving it once.
4. Every block that's placed arrives once, and its bytes come back after it's freed, as long as some packets get through.
5. A sender that needs room gets some, as long as its neighbors answer and their blocks get freed.
6. No packet, however wrong, crashes either side or lets a sender write outside its own extents.
