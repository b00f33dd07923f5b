// Chooses which extents to recall. A poor choice can only waste time, since it's region.stet that
// decides when an extent changes hands.
import ./peer { Peer }
import ./region { Extent, Owner }

// Returns the extents to recall for a sender that's waiting for room. An extent is idle if it has
// been empty since `cutoff`.
pub fn choose(
  extents: [Extent],
  peers: [Peer],
  waiter: Owner,
  cutoff: MonotonicTime,
) -> List<Size> {
  var idle = List<Candidate>()
  for index, extent in extents {
    if extent.tenure is :granted(owner) and extent.held == 0 and extent.used_at <= cutoff {
      // A sender that isn't using what it has is no busier than its neighbors.
      if owner == waiter { return [] }
      idle.push(Candidate { index, unanswered: peers[owner].recall_count, since: extent.used_at })
    }
  }

  // A sender that has left a recall unanswered may be out of reach, so others are tried first.
  idle.sort_by(candidate => (candidate.unanswered, candidate.since))
  idle.first_items(peers[waiter].wanted()).map(candidate => candidate.index)
}

type Candidate { index: Size, unanswered: Size, since: MonotonicTime }
