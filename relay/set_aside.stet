// Unowned extents that are kept for a waiting sender until its largest block fits in one, and how
// they become spare again.
part of relay

fn Relay.set_aside_one(edit self, extent: Size, owner: Owner) {
  proved require @spare.has(extent), owner < @peers.size and not @peers[owner].has_left
  proved require @peers[owner].cap_allows(1) and 2 * @set_aside.size < @region.extents.size
  claim never panics
  claim @has_same_links_as(old self) and identical(@region, old @region)

  @spare.remove(extent)
  @set_aside[extent] = owner
  @peers[owner].set_aside_count += 1
}

// Finds a use for the room that a block has left in an unowned extent.
fn Relay.offer(edit self, extent: Size, now: MonotonicTime) {
  proved require extent < @region.extents.size
  claim never panics
  claim @keeps_line_served(old self) and ((old @set_aside).has(extent) or @has_served_line())
  claim @has_same_links_as(old self) and @region.has_same_units_as(old @region)

  if @set_aside.get(extent) is some(owner) {
    if @region.extents[extent].room() < @peers[owner].need.most { return }
    @make_all_spare(owner)
    @waiting.retain(waiter => waiter != owner)
    @grant(owner, 1, now)
  }

  @grant_spare_extents(now)
}

// A sender keeps what's set aside for it through a smaller grant or a refusal, if it soon asks
// again.
fn Relay.make_lapsed_spare(edit self, now: MonotonicTime) {
  claim never panics
  claim @has_served_line()
  claim @has_same_links_as(old self) and @region.has_same_units_as(old @region)

  cutoff = now - @timing.idle_after
  for owner in Set.of(@set_aside.values()) {
    if @peers[owner].answered_at <= cutoff and not @waiting.has(owner) { @make_all_spare(owner) }
  }

  @grant_spare_extents(now)
}

// Lets anyone have one of the extents that are set aside for a sender.
fn Relay.make_spare(edit self, extent: Size, owner: Owner) {
  proved require @set_aside.get(extent) == owner
  claim never panics
  claim @has_only_made_spare(old self, owner)

  @set_aside.swap_remove(extent)
  count_as_spare(extent, @region, edit @spare, edit @peers[owner])
}

// Likewise for all of them. The map's order breaks ties between extents, and this keeps its other
// entries in order, as a `make_spare` of each wouldn't.
fn Relay.make_all_spare(edit self, owner: Owner) {
  proved require owner < @peers.size
  claim never panics
  claim @has_only_made_spare(old self, owner) and @peers[owner].set_aside_count == 0
  claim every _, other in @set_aside { other != owner }

  if @peers[owner].set_aside_count == 0 { return }
  for extent, other in @set_aside {
    invariant @region.has_rooms_in(@spare) and every index: Size {
      is_moved = @set_aside.get(index) == owner and not _rest.has(index)
      @spare.has(index) == (old @spare.has(index) or is_moved)
    }

    invariant @has_only_made_spare(old self, owner)
    invariant @peers[owner].set_aside_count
      == _rest.entry_list().count(entry => entry.value == owner)

    if other == owner {
      count_as_spare(extent, @region, edit @spare, edit @peers[owner])
    }
  }

  @set_aside.retain((_, other) => other != owner)
}

// Does the accounts for an extent that's no longer set aside for a sender.
inline fn count_as_spare(extent: Size, region: Region, edit spare: Spares, edit peer: Peer) {
  proved require extent < region.extents.size == spare.extent_count(), peer.set_aside_count > 0

  spare.add(extent, region.extents[extent].room())
  peer.set_aside_count -= 1
}

fn set_aside_for(owner: Owner, set_aside: Map<Size, Owner>) -> List<Size> {
  claim result.size == set_aside.values().count(other => other == owner)
  claim result.all_distinct(extent => extent)
  claim every extent in result { set_aside.get(extent) == owner }

  set_aside.entry_list().filter(entry => entry.value == owner).map(entry => entry.key)
}

// The rest of this file is only for proofs.

spec fn Relay.counts_set_aside(self) -> Bool {
  every owner, peer in @peers {
    peer.set_aside_count == @set_aside.values().count(other => other == owner)
  }
}

// Whether all that has changed is that one sender may have less set aside.
spec fn Relay.has_only_made_spare(self, before: Relay, owner: Owner) -> Bool {
  identical(self, Relay { ..before, spare: @spare, set_aside: @set_aside, peers: @peers })
    and @peers.size == before.peers.size
    and every index, peer in before.peers {
      set_aside_count = @peers[index].set_aside_count
      identical(@peers[index], if index == owner { Peer { ..peer, set_aside_count } } else { peer })
        and set_aside_count <= peer.set_aside_count
    }
}
