// One end of the conversation between the relay and one life of a sender. It numbers what it sends,
// repeats each packet until the other end confirms it, and tells a new packet from a repeat.
// Packets take effect in whatever order they arrive.
import ./layout { Layout, UnitSize, units_per_extent }
import ./ledger { Ledger, Message }
import ./masks
import ./numbers { Numbers }
import ./packets { Kind, Lives, Packet, SenderId, Side }
import ./ranges { Part }
import ./refusals { BadPacket }
import ./requests { Need }
import ./timing { Timing }

pub const no_deadline = MonotonicTime.distant_future()

// How many packets may await confirmation. It's a power of two, so a mask finds a packet's slot.
pub type Capacity = Int where 1 <= it <= numbers.window and it.is_power_of_two()

// A packet that may have to be sent again. The next packet in this slot reuses the body's memory.
type Slot {
  kind: Kind = :request,
  body: List<u8> = [],
  extent: Size = 0,  // Where it goes, if it's a block.
  resend_at: MonotonicTime = no_deadline,
}

pub type Link {
  pub readonly side: Side,
  pub readonly sender: SenderId,
  pub readonly timing: Timing,
  slots: List<Slot>,
  pub readonly queued: Size = 0,  // The packets below this number have been given a slot.
  sent: Size = 0,                 // Those below this one have gone out at least once.
  pub readonly confirmed: Numbers = Numbers {},
  resend_at: MonotonicTime = no_deadline,  // No slot is due before this.
  pub readonly received: Numbers = Numbers {},
  receipt_due: MonotonicTime = no_deadline,
  pub readonly ledger: ProofOnly<Ledger> = proof_only(Ledger {}),
}
  claim 1 <= @slots.size <= numbers.window and @slots.size.is_power_of_two()
  claim @confirmed.floor <= @sent <= @queued <= @confirmed.floor + @slots.size
  claim @confirmed.are_below(@sent)

  // A packet stays in its slot until it's confirmed, so a repeat says what the original did.
  claim @ledger.said.size == @queued
  claim every number in @confirmed.floor..@queued {
    slot = @slots[number & (@slots.size - 1)]
    @ledger.has_said(Message { kind: slot.kind, number, body: slot.body })
  }

  // No number is accepted twice.
  claim @ledger.is_valid()
  claim every message in @ledger.heard { @received.has(message.number) }

  // A receipt names only what has been accepted.
  claim every number: Size { not @received.has(number) or @ledger.has_heard(number) }

pub fn Link.new(side: Side, sender: SenderId, timing: Timing, capacity: Capacity) -> Link {
  Link { side, sender, timing, slots: List.filled(capacity, Slot {}) }
}

fn Link.slot(self, number: Size) -> edit Slot { @slots[number & (@slots.size - 1)] }

pub fn Link.has_room(self) -> Bool { @queued - @confirmed.floor < @slots.size }

// Whether all that was queued has been confirmed.
pub fn Link.is_settled(self) -> Bool { @confirmed.floor == @queued }

// Visits the blocks that are queued and not yet confirmed, oldest first. It stops at one that
// `is_found`, and returns whether there was one.
fn Link.search_blocks(self, is_found: fn(Slot) -> Bool) -> Bool {
  for number in @confirmed.floor..@queued {
    slot = @slot(number)
    if slot.kind == :block and not @confirmed.has(number) and is_found(slot) { return true }
  }

  false
}

// Whether a block for an extent has been queued, and not yet confirmed.
pub fn Link.has_block_for(self, extent: Size) -> Bool {
  claim never panics

  @search_blocks(slot => slot.extent == extent)
}

// Whether any block has been queued, and not yet confirmed.
pub fn Link.has_block(self) -> Bool {
  claim never panics
  claim result == not @has_delivered_blocks()

  @search_blocks(_ => true)
}

// Returns the bytes of each block that has been queued and not yet confirmed, oldest first.
pub fn Link.unconfirmed_blocks(self) -> List<List<u8>> {
  var blocks = List<List<u8>>()
  _ = @search_blocks(slot => {
    (_, bytes) = packets.parse_block(slot.body) catch _ { panic("a block's body reads back") }
    blocks.push(bytes)
    false
  })

  blocks
}

// Gives a packet the next number. It goes out with a later call of `next_packet`.
fn Link.queue(edit self, kind: Kind, write_body: fn(edit List<u8>)) {
  require @has_room()

  edit slot = @slot(@queued)
  slot.kind = kind
  slot.body.clear()
  write_body(edit slot.body)
  @ledger = proof_only(@ledger.saying(Message { kind, number: @queued, body: slot.body }))
  @queued = Size.of(@queued + 1) else numbers.run_out()
}

pub fn Link.queue_request(edit self, kind: Kind, layout: Layout, need: Need) {
  proved require @has_room(), kind.has_layout
  claim never panics except [numbers.run_out]
  claim @has_only_queued_since(old self) and @has_queued_one(old self, kind)
  claim every size: UnitSize {
    every unit: Int {
      @ledger.balance(unit, size) == old @ledger.balance(unit, size)
    }
  }

  @queue(kind, (edit body) => requests.write(layout, need, edit body))
}

pub fn Link.queue_block(edit self, first_unit: Size, bytes: [u8]) {
  proved require @has_room()
  claim never panics except [numbers.run_out]
  claim @has_only_queued_since(old self) and @has_queued_one(old self, :block)
  claim every size: UnitSize {
    every unit: Int {
      is_named = first_unit <= unit < first_unit + max(bytes.size.ceil_div(size), 1)
      @ledger.balance(unit, size) == old @ledger.balance(unit, size) + Int(is_named)
    }
  }

  @slot(@queued).extent = first_unit / units_per_extent
  @queue(:block, (edit body) => packets.write_block(first_unit, bytes, edit body))
}

// Queues a notice of some parts, no two of which may be in the same extent.
pub fn Link.queue_notice(edit self, kind: Kind, edit parts: List<Part>) {
  proved require @has_room(), kind.has_ranges
  proved require every extent: Size { parts.count(part => part.extent == extent) <= 1 }
  claim never panics except [numbers.run_out]
  claim @has_only_queued_since(old self)
    and is_permutation(parts, old parts)
    and ranges.ascend(parts)
  claim @has_queued_one(old self, kind)
  claim @ledger.said.last() is some(notice) and every unit: Int {
    ranges.names(notice.body, unit) == ranges.covers(old parts, unit)
  }

  claim every size: UnitSize {
    every unit: Int {
      is_named = kind is :granted | :freed | :given_up and ranges.covers(old parts, unit)
      @ledger.balance(unit, size) == old @ledger.balance(unit, size) + Int(is_named)
    }
  }

  parts.sort_by(part => part.extent)
  proof ranges.sorted_parts_ascend(parts)
  @queue(kind, (edit body) => ranges.write(parts, edit body))
}

// Moves as many extents as fit from the end of a list into one recall, and leaves them in `parts`.
pub fn Link.queue_recall(edit self, edit extents: List<Size>, edit parts: List<Part>) {
  proved require @has_room()
  proved require every extent: Size { extents.count_of(extent) <= 1 }
  claim never panics except [numbers.run_out]
  claim @has_only_queued_since(old self) and ranges.ascend(parts)
  claim every notice in @ledger.said[old @ledger.said.size..] { notice.kind == :recalled }
  claim every extent: Size {
    extents.count_of(extent) + parts.count(part => part.extent == extent)
      == (old extents).count_of(extent)
  }

  claim every size: UnitSize {
    every unit: Int {
      @ledger.balance(unit, size) == old @ledger.balance(unit, size)
    }
  }

  parts.clear()
  while parts.size < ranges.max_ranges and extents.pop() is some(extent) {
    invariant every other: Size {
      extents.count_of(other) + parts.count(part => part.extent == other)
        == (old extents).count_of(other)
    }

    parts.push(Part.whole(extent))
  }

  @queue_notice(:recalled, edit parts)
}

// Replaces `out` with a packet that's due, or returns false if none is.
pub fn Link.next_packet(edit self, lives: Lives, now: MonotonicTime, edit out: List<u8>) -> Bool {
  claim @carries_on_from(old self) and @ledger == old @ledger
  claim never panics
  claim if result {
    @ledger.may_send(@sender, out) and packets.passes_between(out, lives)
  }

  number = @next_number(now) else return @next_receipt(lives, now, edit out)
  edit slot = @slot(number)
  slot.resend_at = now + @timing.resend_after
  @resend_at = min(@resend_at, slot.resend_at)
  Slot { kind, body, .. } = slot
  Packet { kind, sender: @sender, lives, receipt: @received, number, body }.write(edit out)
  @receipt_due = no_deadline
  true
}

// Has a receipt go out now, even if it has nothing new to confirm.
pub fn Link.repeat_receipt(edit self, now: MonotonicTime) { @receipt_due = min(@receipt_due, now) }

// Replaces `out` with a packet that's only a receipt, or returns false if none is due.
pub fn Link.next_receipt(edit self, lives: Lives, now: MonotonicTime, edit out: List<u8>) -> Bool {
  claim identical(self, Link { ..old self, receipt_due: @receipt_due })
  claim never panics
  claim if result {
    @ledger.may_send(@sender, out) and packets.passes_between(out, lives)
  }

  if now < @receipt_due { return false }
  @write_receipt(lives, @received, edit out)
  @receipt_due = no_deadline
  true
}

// Replaces `out` with a packet from this end that only confirms these numbers.
pub fn Link.write_receipt(self, lives: Lives, receipt: Numbers, edit out: List<u8>) {
  kind: Kind = if @side == :sender { :sender_receipt } else { :relay_receipt }
  Packet { kind, sender: @sender, lives, receipt, number: 0, body: [] }.write(edit out)
}

// Chooses the oldest packet that's overdue, or else the next one that has never been sent.
fn Link.next_number(edit self, now: MonotonicTime) -> Size? {
  claim identical(self, Link { ..old self, sent: @sent, resend_at: @resend_at })
  claim if result is some(number) { @confirmed.floor <= number < @queued }

  if now >= @resend_at {
    var earliest = no_deadline
    for number in @confirmed.floor..@sent {
      if @confirmed.has(number) { continue }
      resend_at = @slot(number).resend_at
      if now >= resend_at { return number }
      earliest = min(earliest, resend_at)
    }

    @resend_at = earliest
  }

  if @sent == @queued { return none }
  @sent += 1
  @sent - 1
}

// Fails unless the other end could have sent a packet with this header.
pub fn Link.check(self, packet: Packet) fails BadPacket {
  claim succeeds == @can_accept(packet)

  if packet.sender != @sender or packet.kind.author == @side { fail :misaddressed }
  if packet.receipt.end() > @sent or not @received.can_add(packet.number) { fail :misnumbered }
}

// Whether the packet has a body to act on, which is so only the first time that it arrives.
pub fn Link.is_new(self, packet: Packet) -> Bool {
  packet.kind.is_numbered and not @received.has(packet.number)
}

// Records a packet that has passed `check`. A repeat is confirmed again, since the first receipt
// may have been lost.
pub fn Link.accept(edit self, packet: Packet, now: MonotonicTime) {
  proved require @can_accept(packet)
  claim never panics except [numbers.run_out]
  claim @has_accepted(old self, packet) and @has_absorbed(packet, now)
  claim if (old self).has_absorbed(packet, now) { identical(self, old self) }
  claim @ledger
    == if (old self).is_new(packet) {
      (old @ledger).hearing(ledger.message_in(packet))
    } else {
      old @ledger
    }

  @ledger =
    proof_only(if @is_new(packet) { @ledger.hearing(ledger.message_in(packet)) } else { @ledger })
  @confirmed.add_all(packet.receipt)
  if packet.kind.is_numbered {
    @received.add(packet.number)
    @receipt_due = min(@receipt_due, now + @timing.notice_delay)
  }
}

// The rest of this file is only for proofs.

pub spec fn Link.can_accept(self, packet: Packet) -> Bool {
  packet.sender == @sender
    and packet.kind.author != @side
    and packet.receipt.end() <= @sent
    and @received.can_add(packet.number)
}

// Whether a packet that arrives now has nothing to tell it, and a receipt for it is already due.
pub spec fn Link.has_absorbed(self, packet: Packet, now: MonotonicTime) -> Bool {
  @can_accept(packet)
    and not @is_new(packet)
    and @confirmed.has_all(packet.receipt)
    and (not packet.kind.is_numbered or @receipt_due <= now + @timing.notice_delay)
}

// Whether this is the same end, which has taken back nothing it said, and has accepted one packet.
pub spec fn Link.has_accepted(self, before: Link, packet: Packet) -> Bool {
  news = if before.is_new(packet) { [ledger.message_in(packet)] } else { [] }
  before.can_accept(packet)
    and @side == before.side
    and @sender == before.sender
    and @ledger.heard == before.ledger.heard + news
    and before.ledger.said.is_prefix_of(@ledger.said)
    and every number: Size {
      @received.has(number)
          == (before.received.has(number) or packet.kind.is_numbered and number == packet.number)
        and @confirmed.has(number) == (before.confirmed.has(number) or packet.receipt.has(number))
    }
}

// Whether this is the same end, which has accepted nothing since, and taken back nothing it said.
pub spec fn Link.carries_on_from(self, before: Link) -> Bool {
  @side == before.side
    and @sender == before.sender
    and @received == before.received
    and @confirmed == before.confirmed
    and @ledger.heard == before.ledger.heard
    and before.ledger.said.is_prefix_of(@ledger.said)
}

pub spec fn Link.has_only_queued_since(self, before: Link) -> Bool {
  @carries_on_from(before)
    and identical(self, Link { ..before, slots: @slots, queued: @queued, ledger: @ledger })
}

pub spec fn Link.has_queued_one(self, before: Link, kind: Kind) -> Bool {
  @ledger.said.size == before.ledger.said.size + 1 and @ledger.said.last()?.kind == kind
}

// Whether every block that it has queued is confirmed.
pub spec fn Link.has_delivered_blocks(self) -> Bool {
  every message in @ledger.said { message.kind != :block or @confirmed.has(message.number) }
}
