// Why a packet was refused. Loss, repetition and reordering cause none of these but `wrong_life`,
// which is to be expected after a restart.
pub table BadPacket | reason: Str {
  malformed         | "isn't in the format"
  misaddressed      | "is meant for someone else"
  misnumbered       | "has a number or a receipt that's too far ahead"
  not_granted       | "names an extent that isn't its sender's"
  not_returned      | "needs or gives up bytes that aren't its sender's to use"
  not_recalled      | "gives up an extent that wasn't recalled"
  contradictory     | "grants, frees or recalls what it can't have"
  wrong_layout      | "is from a sender with another Layout than the relay's"
  wrong_life        | "is from a life that has ended, or for one that isn't running"
}

BadPacket is Shown {
  fn text(self) -> Text { "the packet {@reason}" }
}

// Why a block wasn't placed. `too_large` and `ended` are final. The others pass as packets arrive.
pub table Unplaced | reason: Str {
  too_large        | "the block is larger than an extent"
  no_room          | "the sender's extents have no room for the block yet"
  link_full        | "too many packets are waiting for the relay to confirm them"
  ended            | "the sender is leaving or has left, or the relay has restarted"
}

Unplaced is Shown {
  fn text(self) -> Text { @reason }
}
