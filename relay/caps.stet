// Caps: how one is set, how the extras are taken back, and how a sender that's at its cap trades.
part of relay

// Sets the most extents that a sender may have, in any life, or lifts that limit if `cap` is none.
// Any extras are taken back. Returns false, and changes nothing, if that id isn't admitted.
pub fn Relay.set_cap(edit self, id: SenderId, cap: Cap?, now: MonotonicTime) -> ignorable Bool {
  claim never panics
  claim result == (old @owners).has(id) and (result or identical(self, old self))
  claim @has_same_links_as(old self) and @region.has_same_units_as(old @region)
  claim @layout() == (old self).layout() and @keeps_ledgers_of(old self)
  claim every owner, before in old @peers {
    @peers[owner].cap == (if @owners.get(id) == owner { cap } else { before.cap })
      and @peers[owner].keeps_to_cap(before)
  }

  owner = @owners.get(id) else return false
  if cap is some(most) { @make_extras_spare(owner, most) }
  @peers[owner].cap = cap
  @recall_extras(owner)
  @grant_spare_extents(now)
  true
}

// Lets anyone have what's set aside for a sender beyond a cap that it's about to be given.
fn Relay.make_extras_spare(edit self, owner: Owner, cap: Cap) {
  proved require owner < @peers.size
  claim never panics
  claim @has_only_made_spare(old self, owner)
  claim @peers[owner].total() <= cap or @peers[owner].set_aside_count == 0

  own = set_aside_for(owner, @set_aside)
  prove own.size == @peers[owner].set_aside_count
  extras = recalls.emptiest(@region.extents, own, max(@peers[owner].total() - cap, 0))
  for done, extent in extras {
    invariant every later in extras[done..] { @set_aside.get(later) == owner }
    invariant @peers[owner].set_aside_count == old @peers[owner].set_aside_count - done
    invariant @has_only_made_spare(old self, owner)

    @make_spare(extent, owner)
  }
}

fn Relay.recall_extras(edit self, owner: Owner) {
  proved require owner < @peers.size
  claim never panics
  claim @keeps_line_served(old self)
  claim @has_same_links_as(old self) and @region.has_same_units_as(old @region)

  @peers[owner].recall_extras(owner, edit @region)
}

// Grants a spare extent in place of one that's set aside. The fullest goes, as the least likely to
// come to have room.
fn Relay.trade(edit self, extent: Size, owner: Owner, now: MonotonicTime) {
  proved require @spare.has(extent), owner < @peers.size and not @peers[owner].has_left
  proved require @peers[owner].set_aside_count > 0
  claim never panics
  claim @has_same_links_as(old self) and @region.has_only_granted_since(old @region)

  own = set_aside_for(owner, @set_aside)
  prove every other in own { @region.tenure(other) == :unowned }
  fullest =
    own.max_by(other => @region.extents[other].held.count_ones()) else panic("it has one set aside")
  @make_spare(fullest, owner)
  @grant_one(extent, owner, now)
  @note_grant(owner, @region.extents[extent].room() >= @peers[owner].need.most, now)
}

// The rest of this file is only for proofs.

spec fn Relay.keeps_to_caps(self, before: Relay) -> Bool {
  @peers.size >= before.peers.size and every owner, peer in before.peers {
    @peers[owner].cap == peer.cap and @peers[owner].keeps_to_cap(peer)
  }
}
