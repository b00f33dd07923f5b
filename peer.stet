// What the relay keeps for one sender: the link to it, and the news that it hasn't yet been sent.
import ./link { Link, no_deadline }
import ./masks
import ./packets { SenderId }
import ./ranges { Part }
import ./region { Region }
import ./timing { Timing }

// A sender that's out of reach costs the relay only this many notices. Blocks that are freed after
// those go on merging in the region's masks.
const max_unconfirmed = 8

pub data Peer {
  link: Link,
  extent_count: Size = 0,                  // This leaves out those that are recalled.
  recall_count: Size = 0,                  // The extents that are recalled, and not yet given up.
  review_at: MonotonicTime = no_deadline,  // While it waits, when to look for extents to recall.
  asked_at: MonotonicTime = MonotonicTime.distant_past(),
  granted_at: MonotonicTime = MonotonicTime.distant_past(),
  to_grant: List<Size> = [],
  to_recall: List<Size> = [],
  to_report: Deque<Size> = Deque(),  // The extents that have unreported units, oldest first.
  report_at: MonotonicTime = no_deadline,
}

pub fn Peer.new(id: SenderId, timing: Timing) -> Peer {
  Peer { link: Link.new(:relay, id, timing, max_unconfirmed) }
}

// How many more extents it should get. Doubling what it has soon ends its need to ask.
pub fn Peer.wanted(self) -> Size { max(@extent_count, 1) }

// Turns the news that's due into numbered notices. `parts` is scratch space.
pub fn Peer.queue_notices(
  edit self,
  edit region: Region,
  now: MonotonicTime,
  edit parts: List<Part>,
) {
  while not @to_grant.is_empty() and @link.has_room() {
    @link.queue_extents(:granted, edit @to_grant, edit parts)
  }

  while not @to_recall.is_empty() and @link.has_room() {
    @link.queue_extents(:recalled, edit @to_recall, edit parts)
    for part in parts { region.announce_recall(part.extent) }
  }

  while now >= @report_at and @link.has_room() { @queue_freed(edit region, edit parts) }
}

// The oldest extents go first, so that one isn't left out for good when notices are full.
fn Peer.queue_freed(edit self, edit region: Region, edit parts: List<Part>) {
  parts.clear()
  var range_count = 0
  while @to_report.first() is some(extent) {
    range_count += masks.run_count(region.extents[extent].unreported)
    if range_count > ranges.max_ranges { break }
    parts.push(region.report(extent))
    @to_report.pop_front()
  }

  @link.queue_notice(:freed, edit parts)
  if @to_report.is_empty() { @report_at = no_deadline }
}
