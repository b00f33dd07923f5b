// What the relay keeps for one sender: the link to it, and the news that it hasn't yet been sent.
import ./layout { UnitCount }
import ./ledger { Ledger, Standing }
import ./link { Link, no_deadline }
import ./masks
import ./numbers { Numbers }
import ./packets { Life, Lives, Packet, SenderId }
import ./ranges { Part }
import ./recalls
import ./region { Owner, Region }
import ./requests { Need }
import ./timing { Timing }

// A sender that's out of reach costs the relay only this many notices. Blocks that are freed after
// those go on merging in the region's masks.
const max_unconfirmed = 8

// The most extents that a sender may have.
pub type Cap = Int where it >= 1

pub data Peer {
  link: Link,
  cap: Cap?,
  life: Life,                // The sender's life that the link is with.
  latest_life: Life,         // Higher, if one has spoken only to an earlier relay.
  is_unaware: Bool = false,  // That one has yet to be told of the relay's restart.
  has_left: Bool = false,
  owner: ProofOnly<Owner>,                 // What the region knows this sender as.
  extent_count: Size = 0,                  // This leaves out those that are recalled.
  recall_count: Size = 0,                  // The extents that are recalled, and not yet given up.
  set_aside_count: Size = 0,               // Those that are set aside for it.
  review_at: MonotonicTime = no_deadline,  // While it waits, when to look for extents to recall.
  // While it waits, the senders that have yet to answer a recall for it, with one such extent each.
  silent: Map<Owner, Size> = Map(),
  need: Need = Need {},
  need_number: Size = 0,  // That of the packet which gave it.
  asked_at: MonotonicTime = MonotonicTime.distant_past(),
  answered_at: MonotonicTime = MonotonicTime.distant_past(),  // When it last left the line.
  granted_at: MonotonicTime = MonotonicTime.distant_past(),
  is_turned_down: Bool = false,  // Its request is over, and it has yet to be told.
  to_grant: List<Size> = [],
  to_recall: List<Size> = [],
  // The granted extents that have unreported units, oldest first.
  to_report: Deque<Size> = Deque(),
  report_at: MonotonicTime = no_deadline,
}

pub fn Peer.new(id: SenderId, life: Life, owner: Owner, timing: Timing, cap: Cap?) -> Peer {
  link = Link.new(:relay, id, timing, max_unconfirmed)
  Peer { link, cap, life, latest_life: life, owner: proof_only(owner) }
}

// All that's kept of a sender that leaves is its cap, and what it takes to answer that life's
// packets.
pub fn Peer.after_leaving(self) -> Peer {
  Peer {
    link: @link,
    cap: @cap,
    life: @life,
    latest_life: @latest_life,
    is_unaware: @is_unaware,
    has_left: true,
    owner: @owner,
  }
}

// A new life keeps the cap. It may also have spoken to an earlier relay, and be due an answer.
pub fn Peer.after_restarting(self, life: Life, owner: Owner, timing: Timing) -> Peer {
  is_unaware = @is_unaware and life == @latest_life
  Peer { ..Peer.new(@link.sender, life, owner, timing, @cap), is_unaware }
}

// Replaces `out` with a packet that's due, or returns false if none is.
pub fn Peer.next_packet(
  edit self,
  relay_life: Life,
  now: MonotonicTime,
  edit out: List<u8>,
) -> Bool {
  proved require @link.side == :relay
  claim never panics
  claim identical(self, Peer { ..old self, link: @link, is_unaware: false })
  claim @link.carries_on_from(old @link) and @link.ledger == old @link.ledger
  claim if result and packets.parse(out) returns packet {
    packet.lives.relay == relay_life
      and (packet.lives.sender == @life or packet.lives.sender == @latest_life)
      and @standing().ledger_for(packet.lives.sender).may_send(@link.sender, out)
  }

  // Any packet tells a sender the relay's life, so this is a receipt for nothing.
  if replace(edit @is_unaware, false) {
    @link.write_receipt(Lives { sender: @latest_life, relay: relay_life }, Numbers {}, edit out)
    return true
  }

  lives = Lives { sender: @life, relay: relay_life }
  if @has_left { return @link.next_receipt(lives, now, edit out) }
  @link.next_packet(lives, now, edit out)
}

// The extents that count toward its cap. A recalled one does until it's given up.
pub fn Peer.total(self) -> Int { @extent_count + @recall_count + @set_aside_count }

pub fn Peer.is_under_cap(self) -> Bool {
  if @cap is some(cap) { @total() < cap } else { true }
}

// At its cap, it trades an extent that's set aside for one with this much room. It keeps the last
// for its largest block, which its smaller ones would otherwise starve.
pub fn Peer.room_to_trade_for(self) -> UnitCount? {
  if @is_under_cap() or @set_aside_count == 0 { return none }
  if @set_aside_count == 1 { @need.most } else { @need.least }
}

// How many more extents it should get. Doubling what it has soon ends its need to ask.
pub fn Peer.wanted(self) -> Size {
  doubling = max(@extent_count, 1)
  cap = @cap else return doubling
  if @is_under_cap() { min(doubling, cap - @total()) } else { 0 }
}

// Leaves in `silent` only those that still haven't answered.
pub fn Peer.forget_answered(edit self, region: Region) {
  claim identical(self, Peer { ..old self, silent: @silent })

  @silent.retain((owner, extent) => region.awaits(extent, owner))
}

pub fn Peer.leave_line(edit self, now: MonotonicTime) {
  @answered_at = now
  @silent = Map()
}

// Recalls one of its extents, and leaves that out of the next notice of freeing.
pub fn Peer.recall(edit self, extent: Size, edit region: Region) {
  proved require @agrees_with(region), region.tenure(extent) == :granted(@owner)
  claim never panics
  claim @agrees_with(region) and @has_only_recalled_since(old self, region, old region)
  claim every other: Size {
    other == extent or region.tenure(other) == (old region).tenure(other)
  }

  @start_recall(extent, edit region)
  if region.extents[extent].unreported != 0 { @keep_reports(other => other != extent) }
}

// Recalls the extents that it has beyond its cap. They can't be chosen while a grant waits for a
// notice, since that one's extents can't be recalled yet.
pub fn Peer.recall_extras(edit self, owner: Owner, edit region: Region) {
  proved require @owner == owner and @agrees_with(region)
  claim never panics
  claim @agrees_with(region) and @has_only_recalled_since(old self, region, old region)
  claim if @cap is some(cap) {
    @extent_count >= min(cap, old @extent_count)
  } else {
    @extent_count == old @extent_count
  }

  cap = @cap else return
  if @extent_count <= cap or not @to_grant.is_empty() { return }
  extras = recalls.extras(region.extents, owner, @extent_count - cap)
  for done, extent in extras {
    invariant every later in extras[done..] { region.tenure(later) == :granted(owner) }
    invariant @has_only_recalled_since(old self, region, old region) and @lists_tenures(region)
    invariant @extent_count == old @extent_count - done
      and @to_report.items() == old @to_report.items()
    invariant @extent_count == region.granted_count(owner)
      and @recall_count == region.recalled_count(owner)

    @start_recall(extent, edit region)
  }

  prove every extent in @to_report.items() {
    @to_report.items().count_of(extent) > 0 and extent < region.extents.size
  }

  // There may be very many, so their reports are all dropped in one pass.
  @keep_reports(extent => region.extents[extent].tenure is :granted(_))
}

// The caller has to take the extent out of `to_report`.
fn Peer.start_recall(edit self, extent: Size, edit region: Region) {
  proved require region.tenure(extent) == :granted(@owner)

  region.recall(extent)
  @extent_count -= 1
  @recall_count += 1
  @to_recall.push(extent)
}

fn Peer.keep_reports(edit self, is_kept: fn(Size) -> Bool) {
  @to_report.retain(extent => is_kept(extent))
  if @to_report.is_empty() { @report_at = no_deadline }
}

// Turns the news that's due into numbered notices. `parts` is scratch space.
pub fn Peer.queue_notices(
  edit self,
  edit region: Region,
  now: MonotonicTime,
  edit parts: List<Part>,
) {
  proved require @agrees_with(region)
  claim never panics except [numbers.run_out]
  claim @agrees_with(region) and @carries_on_from(old self, region, old region)

  // A grant of nothing tells a sender that was turned down that it may ask again.
  while (@is_turned_down or not @to_grant.is_empty()) and @link.has_room() {
    invariant @agrees_with(region) and @carries_on_from(old self, region, old region)

    @queue_grant(edit region, edit parts)
    @is_turned_down = false
  }

  while not @to_recall.is_empty() and @link.has_room() { @queue_recalls(edit region, edit parts) }

  while now >= @report_at and @link.has_room() { @queue_freed(edit region, edit parts) }
}

// A grant names the units of its extents that hold no block.
fn Peer.queue_grant(edit self, edit region: Region, edit parts: List<Part>) {
  proved require @agrees_with(region), @link.has_room()
  claim never panics except [numbers.run_out]
  claim @agrees_with(region) and @carries_on_from(old self, region, old region)

  parts.clear()
  var range_count = 0
  while @to_grant.last() is some(extent) {
    invariant region.has_reported(old region, @owner, parts)
    invariant @lists_tenures(region) and @lists_unreported(region)

    range_count += masks.run_count(region.extents[extent].unreported)
    if range_count > ranges.max_ranges { break }
    parts.push(region.report(extent))
    @to_grant.pop()
  }

  @link.queue_notice(:granted, edit parts)
}

fn Peer.queue_recalls(edit self, edit region: Region, edit parts: List<Part>) {
  proved require @agrees_with(region), @link.has_room()
  claim never panics except [numbers.run_out]
  claim @agrees_with(region) and @carries_on_from(old self, region, old region)

  @link.queue_recall(edit @to_recall, edit parts)
  region.announce_recalls(parts)
}

// The oldest extents go first, so that one isn't left out for good when notices are full.
fn Peer.queue_freed(edit self, edit region: Region, edit parts: List<Part>) {
  proved require @agrees_with(region), @link.has_room()
  claim never panics except [numbers.run_out]
  claim @agrees_with(region) and @carries_on_from(old self, region, old region)

  parts.clear()
  var range_count = 0
  while @to_report.first() is some(extent) {
    invariant region.has_reported(old region, @owner, parts) and @lists_unreported(region)

    prove @to_report.items().count_of(extent) > 0
    range_count += masks.run_count(region.extents[extent].unreported)
    if range_count > ranges.max_ranges { break }
    parts.push(region.report(extent))
    @to_report.pop_front()
  }

  prove every unit: Int {
    not ranges.covers(parts, unit) or (old region).owes(@owner, unit)
  }

  prove every unit: Int {
    Int(region.lends(@owner, unit))
      == Int((old region).lends(@owner, unit)) + Int(ranges.covers(parts, unit))
  }

  @link.queue_notice(:freed, edit parts)
  if @to_report.is_empty() { @report_at = no_deadline }
}

// The rest of this file is only for proofs.

// Whether this record and the region tell the same story of the sender.
pub spec fn Peer.agrees_with(self, region: Region) -> Bool {
  @link.side == :relay
    and @life <= @latest_life
    and (if @has_left { region.has_none_for(@owner) } else { @balances(region) })
    and @extent_count == region.granted_count(@owner)
    and @recall_count == region.recalled_count(@owner)
    and @lists_tenures(region)
    and @lists_unreported(region)
}

// Whether it would agree with a region in which the sender has no extent.
pub spec fn Peer.has_nothing(self) -> Bool {
  @link.side == :relay
    and @life <= @latest_life
    and (@has_left or @link.ledger == Ledger {})
    and @extent_count == 0
    and @recall_count == 0
    and @set_aside_count == 0
    and @to_grant.is_empty()
    and @to_recall.is_empty()
    and @to_report.is_empty()
}

pub spec fn Peer.standing(self) -> Standing {
  Standing { life: @life, latest_life: @latest_life, has_left: @has_left, ledger: @link.ledger }
}

pub spec fn Peer.has_same_link_as(self, before: Peer) -> Bool {
  identical(@link, before.link) and @has_same_lives_as(before) and @is_unaware == before.is_unaware
}

// Whether its link has accepted a packet. The sender has left only if that was a new farewell.
pub spec fn Peer.has_accepted(self, before: Peer, packet: Packet) -> Bool {
  @link.has_accepted(before.link, packet)
    and @life == before.life
    and @latest_life == before.latest_life
    and @is_unaware == before.is_unaware
    and @has_left == (before.has_left or packet.kind == :farewell and before.link.is_new(packet))
}

pub spec fn Peer.has_same_lives_as(self, before: Peer) -> Bool {
  @life == before.life and @latest_life == before.latest_life and @has_left == before.has_left
}

// Whether its cap allows that many more extents, beside those it has and those set aside for it.
pub spec fn Peer.cap_allows(self, count: Int) -> Bool {
  if @cap is some(cap) {
    @extent_count + @recall_count + @set_aside_count + count <= cap
  }
}

pub spec fn Peer.fits_cap(self) -> Bool { @cap_allows(0) }
pub spec fn Peer.is_at_cap(self) -> Bool { not @cap_allows(1) }

// Whether it's within its cap, or else has been granted nothing since, and has nothing set aside.
pub spec fn Peer.keeps_to_cap(self, before: Peer) -> Bool {
  @fits_cap()
    or (@life == before.life
      and @set_aside_count == 0
      and @extent_count <= before.extent_count
      and @extent_count + @recall_count <= before.extent_count + before.recall_count)
}

// Whether all that has happened since is that some of this sender's extents were recalled.
spec fn Peer.has_only_recalled_since(
  self,
  before: Peer,
  region: Region,
  old_region: Region,
) -> Bool {
  identical(self, Peer {
    ..before,
    extent_count: @extent_count,
    recall_count: @recall_count,
    to_recall: @to_recall,
    to_report: @to_report,
    report_at: @report_at,
  })
    and @extent_count <= before.extent_count
    and @extent_count + @recall_count == before.extent_count + before.recall_count
    and region.has_only_recalled_from(old_region, @owner)
}

// The units that the region counts as the sender's to use are those that notices have handed it,
// less those that it has handed back.
pub spec fn Peer.balances(self, region: Region) -> Bool {
  every unit: Int {
    Int(region.lends(@owner, unit)) == @link.ledger.balance(unit, region.layout.unit_size)
  }
}

// An extent is in each queue at most once, so no notice can name it twice.
spec fn Peer.lists_tenures(self, region: Region) -> Bool {
  every extent: Size {
    @to_grant.count_of(extent) == Int(region.tenure(extent) == :granting(@owner))
      and @to_recall.count_of(extent) == Int(region.tenure(extent) == :recalling(@owner))
  }
}

spec fn Peer.lists_unreported(self, region: Region) -> Bool {
  every index: Size {
    is_due = region.extents.get(index) is some(extent)
      and extent.tenure == :granted(@owner)
      and extent.unreported != 0
    @to_report.items().count_of(index) == Int(is_due)
  }
}

// Whether all that has happened since is that notices were queued for this sender, and any that
// free units name only those that the region owed it.
pub spec fn Peer.carries_on_from(self, before: Peer, region: Region, old_region: Region) -> Bool {
  @owner == before.owner
    and @has_same_lives_as(before)
    and @extent_count == before.extent_count
    and @recall_count == before.recall_count
    and @set_aside_count == before.set_aside_count
    and @cap == before.cap
    and @need == before.need
    and @link.carries_on_from(before.link)
    and region.keeps_blocks_of(old_region)
    and region.differs_only_for(old_region, @owner)
    and region.keeps_counts_of(old_region)
    and region.owes_no_more_than(old_region)
    and @has_freed_only(before, old_region)
}

// Whether the notices of freeing since `before` name only units that the region owed the sender.
pub spec fn Peer.has_freed_only(self, before: Peer, region: Region) -> Bool {
  every number, notice in @link.ledger.said {
    number < before.link.ledger.said.size or notice.kind != :freed or every unit: Int {
      not ranges.names(notice.body, unit) or region.owes(@owner, unit)
    }
  }
}
