// Chooses which extents to recall. A poor choice can only waste time, since it's region.stet that
// decides when an extent changes hands.
import ./peer { Peer }
import ./region { Extent, Owner }

// These two rank the extents that could be recalled, field by field, and the lowest goes first.
type IdleExtent {
  unanswered: Size,  // Its sender's recalls. One that has any may be out of reach, so it goes last.
  since: MonotonicTime,
  index: Size,
}

type BusyExtent {
  unanswered: Size,
  misfits: Int,    // How many of the waiter's smallest and largest blocks it has no room for.
  shortfall: Int,  // The waiter's extents less its sender's, so whoever has the most goes first.
  held_units: Int,
  index: Size,
}

IdleExtent is Ordered
BusyExtent is Ordered

// An extent is idle if it has been empty since `cutoff`.
fn is_idle(extent: Extent, cutoff: MonotonicTime) -> Bool {
  extent.held == 0 and extent.used_at <= cutoff
}

// Returns the idle extents, and the senders that have them, who are no busier than their neighbors.
pub fn find_idle(extents: [Extent], cutoff: MonotonicTime) -> (List<Size>, Set<Owner>) {
  claim are_extents(result.0, extents.size)

  var idle = List<Size>(), idlers = Set<Owner>(), last: Owner? = none
  for index, extent in extents {
    if extent.tenure is :granted(owner) and is_idle(extent, cutoff) {
      idle.push(index)

      // A sender's extents are often side by side, so this saves most of the hashing.
      if replace(edit last, owner) != owner { idlers.add(owner) }
    }
  }

  (idle, idlers)
}

// Returns the extents to recall for a sender that's waiting for room, and has no idle one itself.
// `found_idle` is from `find_idle`, whose one pass over the extents serves all who are waiting.
pub fn choose(
  extents: [Extent],
  found_idle: [Size],
  peers: [Peer],
  waiter: Owner,
  cutoff: MonotonicTime,
) -> List<Size> {
  proved require waiter < peers.size,
    every extent in extents { (extent.owner() else -1) < peers.size }
  proved require are_extents(found_idle, extents.size)
  claim never panics
  claim every index in result { extents.get(index)?.tenure is some(:granted(_)) }
  claim result.all_distinct(index => index)

  // Nothing is recalled for a sender at its cap but what it would trade for.
  claim if peers[waiter].is_at_cap() {
    Peer { need, set_aside_count, .. } = peers[waiter]
    every index in result {
      set_aside_count > 0
        and extents[index].room() >= if set_aside_count == 1 { need.most } else { need.least }
    }
  }

  peer = peers[waiter]
  wanted = recalls_wanted(peer)
  if wanted == 0 { return [] }

  // The waiter gets all the idle extents that it wants, but just one that's in use.
  idle = rank_idle(extents, found_idle, peers, cutoff)
  var chosen = idle.first_items(wanted).map(found => found.index)
  busy = if not may_take_busy(peer, idle, cutoff) {
    []
  } else if peer.silent.is_empty() {
    best_busy_extent(extents, peers, peer, cutoff)
  } else {
    busy_extents(extents, peers, peer, cutoff)
  }

  if busy.first() is some(best) and may_recall(extents, best.index, peer, () => draining(extents)) {
    chosen.push(best.index)
  }

  if not peer.silent.is_empty() {
    candidates = idle.map(found => found.index) + busy.map(found => found.index)
    try_more_senders(extents, peer, candidates, edit chosen)
  }

  chosen
}

// A sender at its cap trades for one extent at a time, if it can trade at all.
fn recalls_wanted(waiter: Peer) -> Size {
  if waiter.room_to_trade_for() is none { waiter.wanted() } else { 1 }
}

// Returns those of the candidates that are still idle and haven't been recalled, best first.
fn rank_idle(
  extents: [Extent],
  candidates: [Size],
  peers: [Peer],
  cutoff: MonotonicTime,
) -> List<IdleExtent> {
  proved require every extent in extents { (extent.owner() else -1) < peers.size }
  proved require are_extents(candidates, extents.size)
  claim never panics
  claim every found in result {
    extents.get(found.index) is some(extent)
      and extent.tenure is :granted(_)
      and is_idle(extent, cutoff)
  }

  claim result.all_distinct(found => found.index)

  var idle = List<IdleExtent>()
  idle.reserve(candidates.size)
  for done, index in candidates {
    invariant every found in idle {
      candidates[..done].has(found.index)
        and extents[found.index].tenure is :granted(_)
        and is_idle(extents[found.index], cutoff)
    }

    extent = extents[index]
    if extent.tenure is :granted(owner) and is_idle(extent, cutoff) {
      idle.push(IdleExtent { unanswered: peers[owner].recall_count, since: extent.used_at, index })
    }
  }

  idle.sort()
  idle
}

// An extent that's in use is a last resort, for a sender that has waited since `cutoff` when no
// neighbor that answers has an idle one. Such a neighbor's would be ranked first.
fn may_take_busy(waiter: Peer, idle: [IdleExtent], cutoff: MonotonicTime) -> Bool {
  waiter.asked_at <= cutoff and idle.first()?.unanswered != 0
}

// Returns the extents in use that may be recalled for a waiter, best first.
fn busy_extents(
  extents: [Extent],
  peers: [Peer],
  waiter: Peer,
  cutoff: MonotonicTime,
) -> List<BusyExtent> {
  proved require every extent in extents { (extent.owner() else -1) < peers.size }
  claim never panics
  claim every found in result { is_busy_for(extents, found.index, waiter, cutoff) }

  var busy = List<BusyExtent>()
  for index in 0..extents.size {
    if rank_busy(extents, index, peers, waiter, cutoff) is some(found) { busy.push(found) }
  }

  busy.sort()
  busy
}

// Returns just the first of those, if there are any, which saves listing and sorting them.
fn best_busy_extent(
  extents: [Extent],
  peers: [Peer],
  waiter: Peer,
  cutoff: MonotonicTime,
) -> List<BusyExtent> {
  proved require every extent in extents { (extent.owner() else -1) < peers.size }
  claim never panics
  claim every found in result { is_busy_for(extents, found.index, waiter, cutoff) }

  var best: BusyExtent? = none
  for index in 0..extents.size {
    found = rank_busy(extents, index, peers, waiter, cutoff) else continue
    if found <= (best else found) { best = found }
  }

  if best is some(found) { [found] } else { [] }
}

// Returns none unless an extent is in use by a sender that has to share with the waiter. For a
// trade, it also has to have the room already.
inline fn rank_busy(
  extents: [Extent],
  index: Size,
  peers: [Peer],
  waiter: Peer,
  cutoff: MonotonicTime,
) -> BusyExtent? {
  extent = extents[index]
  :granted(owner) = extent.tenure else return none
  if is_idle(extent, cutoff) or not must_share(peers[owner], waiter, cutoff) { return none }
  room = extent.room()
  if room < (waiter.room_to_trade_for() else 0) { return none }
  BusyExtent {
    unanswered: peers[owner].recall_count,
    misfits: Int(room < waiter.need.least) + Int(room < waiter.need.most),
    shortfall: waiter.extent_count - peers[owner].extent_count,
    held_units: extent.held.count_ones(),
    index,
  }
}

// Whether a sender has to part with an extent that it's using, so that it can't shut a neighbor out
// by keeping busy. That evens out their shares, or makes them take turns if there are too few
// extents for everyone to have one.
fn must_share(owner: Peer, waiter: Peer, cutoff: MonotonicTime) -> Bool {
  owner.granted_at <= cutoff
    and (waiter.extent_count == 0 or owner.extent_count >= waiter.extent_count + 2)
}

// An extent with no room for the waiter's blocks will be out of use until some of its own are
// freed. `out_of_use` counts those that already are, which can take a pass over them all.
fn may_recall(extents: [Extent], index: Size, waiter: Peer, out_of_use: fn() -> Int) -> Bool {
  extents[index].room() >= waiter.need.least or out_of_use() < max_out_of_use(extents)
}

// Nobody can tell which senders are asleep. So for each that has left a recall for the waiter
// unanswered, this adds an extent of one that hasn't been tried, which doubles them each time.
fn try_more_senders(extents: [Extent], waiter: Peer, candidates: [Size], edit chosen: List<Size>) {
  proved require every index in candidates { extents.get(index)?.tenure is some(:granted(_)) }
  proved require every index in chosen { extents.get(index)?.tenure is some(:granted(_)) }
  proved require chosen.all_distinct(index => index)
  claim never panics
  claim every index in chosen { (old chosen).has(index) or candidates.has(index) }
  claim chosen.all_distinct(index => index)

  var tried = Set<Owner?>()
  for owner, _ in waiter.silent { tried.add(owner) }
  for index in chosen { tried.add(extents[index].owner()) }
  var out_of_use = draining(extents) + chosen.count(index => extents[index].held != 0)
  limit = chosen.size + waiter.silent.size
  for index in candidates {
    // Each chosen extent's sender has been tried, so no extent is chosen twice.
    invariant every other in chosen { other < extents.size and tried.has(extents[other].owner()) }

    if chosen.size == limit { return }
    extent = extents[index]
    if not may_recall(extents, index, waiter, () => out_of_use) { continue }
    if not tried.add(extent.owner()) { continue }
    chosen.push(index)
    out_of_use += Int(extent.held != 0)
  }
}

// Returns the extents to recall from a sender that has `count` more than its cap.
pub fn extras(extents: [Extent], owner: Owner, count: Size) -> List<Size> {
  claim never panics
  claim every index in result { extents.get(index)?.tenure == :granted(owner) }
  claim result.all_distinct(index => index) and result.size <= count

  var granted = List<Size>()
  for index, extent in extents {
    invariant every found in granted { found < index and extents[found].tenure == :granted(owner) }

    if extent.tenure == :granted(owner) { granted.push(index) }
  }

  emptiest(extents, granted, count)
}

// Returns up to `count` of the candidates, taking those with the fewest units held.
pub fn emptiest(extents: [Extent], take candidates: List<Size>, count: Size) -> List<Size> {
  proved require every index in candidates { index < extents.size }
  proved require candidates.all_distinct(index => index)
  claim never panics
  claim result.size == min(count, (old candidates).size) and result.all_distinct(index => index)
  claim every index in result { (old candidates).has(index) }

  candidates.sort_by(index => extents[index].held.count_ones())
  candidates.truncate(count)
  candidates
}

// An extent that's set aside is no use to anyone until enough of its blocks are freed, which
// may take any time. So half of the extents are left in use, however long a sender has waited.
pub fn max_out_of_use(extents: [Extent]) -> Size { extents.size.ceil_div(2) }

// How many extents hold blocks, and are no sender's to use.
fn draining(extents: [Extent]) -> Int {
  extents.count(extent => extent.tenure is not :granting(_) | :granted(_) and extent.held != 0)
}

// The rest of this file is only for proofs.

// Whether these are different extents, all below a limit.
pub spec fn are_extents(indexes: [Size], limit: Int) -> Bool {
  indexes.all_distinct(index => index) and every index in indexes { index < limit }
}

// Whether an extent is in use, and has any room that the waiter needs for a trade.
spec fn is_busy_for(extents: [Extent], index: Size, waiter: Peer, cutoff: MonotonicTime) -> Bool {
  extents.get(index) is some(extent)
    and extent.tenure is :granted(_)
    and not is_idle(extent, cutoff)
    and extent.room() >= (waiter.room_to_trade_for() else 0)
}
