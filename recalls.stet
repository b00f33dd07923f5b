// Chooses which extents to recall. A poor choice can only waste time, since it's region.stet that
// decides when an extent changes hands.
import ./peer { Peer }
import ./region { Extent, Owner }

// The lowest is recalled first. A sender that has left a recall unanswered may be out of reach, so
// others are tried before it. Next come the extents that have room for the waiter's blocks as they
// are.
type IdleExtent { unanswered: Size, since: MonotonicTime, index: Size }
type BusyExtent { unanswered: Size, misfits: Int, shortfall: Int, held_units: Int, index: Size }

IdleExtent is Ordered
BusyExtent is Ordered

// An extent is idle if it has been empty since `cutoff`.
fn is_idle(extent: Extent, cutoff: MonotonicTime) -> Bool {
  extent.held == 0 and extent.used_at <= cutoff
}

// Returns the senders that have an idle extent, and so are no busier than their neighbors.
pub fn idlers(extents: [Extent], cutoff: MonotonicTime) -> Set<Owner> {
  var found = Set<Owner>()
  for extent in extents {
    if extent.tenure is :granted(owner) and is_idle(extent, cutoff) { found.add(owner) }
  }

  found
}

// Returns the extents to recall for a sender that's waiting for room, and has no idle one itself.
pub fn choose(
  extents: [Extent],
  peers: [Peer],
  waiter: Owner,
  cutoff: MonotonicTime,
) -> List<Size> {
  proved require waiter < peers.size,
    every extent in extents { (extent.owner() else -1) < peers.size }
  claim never panics
  claim every index in result { extents.get(index)?.tenure is some(:granted(_)) }
  claim result.all_distinct(index => index)

  // Nothing is recalled for a sender at its cap but what it would trade for.
  claim if peers[waiter].is_at_cap() {
    Peer { need, set_aside_count, .. } = peers[waiter]
    every index in result {
      set_aside_count > 0
        and extents[index].room() >= if set_aside_count == 1 { need.most } else { need.least }
    }
  }

  room_to_trade_for = peers[waiter].room_to_trade_for()
  wanted = if room_to_trade_for is none { peers[waiter].wanted() } else { 1 }
  if wanted == 0 { return [] }
  need = peers[waiter].need
  is_unanswered = not peers[waiter].silent.is_empty()
  var idle = List<IdleExtent>(), busy = List<BusyExtent>()
  for index, extent in extents {
    // Each candidate is a granted extent that the loop has passed, so none is chosen twice.
    invariant every found in idle {
      found.index < index
        and extents[found.index].tenure is :granted(_)
        and extents[found.index].room() >= (room_to_trade_for else 0)
    }

    invariant idle.all_distinct(found => found.index)
    invariant every found in busy {
      found.index < index
        and extents[found.index].tenure is :granted(_)
        and extents[found.index].room() >= (room_to_trade_for else 0)
        and idle.all(other => other.index != found.index)
    }

    :granted(owner) = extent.tenure else continue
    unanswered = peers[owner].recall_count
    if is_idle(extent, cutoff) {
      idle.push(IdleExtent { unanswered, since: extent.used_at, index })
    } else if must_share(peers[owner], peers[waiter], cutoff) {
      room = extent.room()
      if room_to_trade_for is some(needed) and room < needed { continue }
      misfits = Int(room < need.least) + Int(room < need.most)
      shortfall = peers[waiter].extent_count - peers[owner].extent_count
      held_units = extent.held.count_ones()
      candidate = BusyExtent { unanswered, misfits, shortfall, held_units, index }

      // Only the best is needed, unless more senders are to be tried.
      if is_unanswered or candidate <= (busy.last() else candidate) { busy.push(candidate) }
    }
  }

  idle.sort()
  var chosen = idle.first_items(wanted).map(extent => extent.index)
  if idle.any(extent => extent.unanswered == 0) { busy.clear() }
  if busy.min() is some(extent) {
    if extents[extent.index].room() >= need.least or draining(extents) < max_out_of_use(extents) {
      chosen.push(extent.index)
    }
  }

  if not is_unanswered { return chosen }
  busy.sort()
  candidates = idle.map(extent => extent.index) + busy.map(extent => extent.index)
  try_more_senders(extents, peers[waiter], candidates, edit chosen)
  chosen
}

// Nobody can tell which senders are asleep. So for each that has left a recall for the waiter
// unanswered, this adds an extent of one that hasn't been tried, which doubles them each time.
fn try_more_senders(extents: [Extent], waiter: Peer, candidates: [Size], edit chosen: List<Size>) {
  proved require every index in candidates { extents.get(index)?.tenure is some(:granted(_)) }
  proved require every index in chosen { extents.get(index)?.tenure is some(:granted(_)) }
  proved require chosen.all_distinct(index => index)
  claim never panics
  claim every index in chosen { (old chosen).has(index) or candidates.has(index) }
  claim chosen.all_distinct(index => index)

  var tried = Set<Owner?>()
  for owner, _ in waiter.silent { tried.add(owner) }
  for index in chosen { tried.add(extents[index].owner()) }
  var out_of_use = draining(extents) + chosen.count(index => extents[index].held != 0)
  limit = chosen.size + waiter.silent.size
  for index in candidates {
    invariant every other in chosen { other < extents.size and tried.has(extents[other].owner()) }

    if chosen.size == limit { return }
    extent = extents[index]
    if extent.room() < waiter.need.least and out_of_use >= max_out_of_use(extents) { continue }
    if not tried.add(extent.owner()) { continue }
    chosen.push(index)
    out_of_use += Int(extent.held != 0)
  }
}

// Returns the extents to recall from a sender that has `count` more than its cap.
pub fn extras(extents: [Extent], owner: Owner, count: Size) -> List<Size> {
  claim never panics
  claim every index in result { extents.get(index)?.tenure == :granted(owner) }
  claim result.all_distinct(index => index) and result.size <= count

  var granted = List<Size>()
  for index, extent in extents {
    invariant every found in granted { found < index and extents[found].tenure == :granted(owner) }
    invariant granted.all_distinct(found => found)

    if extent.tenure == :granted(owner) { granted.push(index) }
  }

  emptiest(extents, granted, count)
}

// Returns up to `count` of the candidates, taking those with the fewest units held.
pub fn emptiest(extents: [Extent], take candidates: List<Size>, count: Size) -> List<Size> {
  proved require every index in candidates { index < extents.size }
  proved require candidates.all_distinct(index => index)
  claim never panics
  claim result.size == min(count, (old candidates).size) and result.all_distinct(index => index)
  claim every index in result { (old candidates).has(index) }

  candidates.sort_by(index => extents[index].held.count_ones())
  candidates.truncate(count)
  candidates
}

// An extent that's set aside is no use to anyone until enough of its blocks are freed, which
// may take any time. So half of the extents are left in use, however long a sender has waited.
pub fn max_out_of_use(extents: [Extent]) -> Size { extents.size.ceil_div(2) }

// How many extents hold blocks, and are no sender's to use.
fn draining(extents: [Extent]) -> Int {
  extents.count(extent => extent.tenure is not :granting(_) | :granted(_) and extent.held != 0)
}

// Whether a sender has to part with an extent that it's using, so that it can't shut a neighbor out
// by keeping busy. That evens out their shares, or makes them take turns if there are too few
// extents for everyone to have one.
fn must_share(owner: Peer, waiter: Peer, cutoff: MonotonicTime) -> Bool {
  waiter.asked_at <= cutoff
    and owner.granted_at <= cutoff
    and (waiter.extent_count == 0 or owner.extent_count >= waiter.extent_count + 2)
}
