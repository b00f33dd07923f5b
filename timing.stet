pub type Delay = Duration where it >= 0s
pub type Interval = Duration where it > 0s

// The defaults suit a link whose round trip takes up to about a second.
pub data Timing {
  // How long freed blocks and receipts wait, so that several can share a packet.
  notice_delay: Delay = 250ms,

  // How long a packet goes unconfirmed before it's sent again. This should be more than a round
  // trip plus `notice_delay`.
  resend_after: Interval = 2s,

  // How long an extent stays empty before it can be recalled, and how long a sender waits before
  // one that's in use is recalled for it. This should be several round trips, so that a sender has
  // time to use what it's granted.
  idle_after: Interval = 10s,
}
