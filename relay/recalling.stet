// Recalls extents for the senders in line, and takes them back once they're given up. It's
// recalls.stet that chooses which.
part of relay

// Senders that can take an extent only wait when no spare one suits them. A recall may never be
// answered, or its extent never have room, so one that still waits after `idle_after` gets another.
fn Relay.recall_for_waiters(edit self, now: MonotonicTime) {
  claim never panics
  claim @has_served_line()
  claim @has_same_links_as(old self) and @region.has_same_units_as(old @region)

  @make_lapsed_spare(now)
  @review_at = no_deadline

  // A request that was granted at once costs no pass over the extents.
  if @waiting.is_empty() { return }
  (idle, idlers) = recalls.find_idle(@region.extents, now - @timing.idle_after)
  for idler in @waiting.filter(waiter => idlers.has(waiter)) { @turn_down(idler, now) }

  for waiter in copy @waiting {
    invariant @keeps_to_caps(old self) and @has_served_line()

    if now >= @peers[waiter].review_at { @recall_for(waiter, idle, now) }
    @review_at = min(@review_at, @peers[waiter].review_at)
  }
}

fn Relay.recall_for(edit self, waiter: Owner, idle: [Size], now: MonotonicTime) {
  proved require waiter < @peers.size, recalls.are_extents(idle, @region.extents.size)
  claim never panics
  claim @keeps_line_served(old self)
  claim @has_same_links_as(old self) and @region.has_same_units_as(old @region)

  @peers[waiter].forget_answered(@region)
  chosen = recalls.choose(@region.extents, idle, @peers, waiter, now - @timing.idle_after)
  for done, extent in chosen {
    invariant every later in chosen[done..] { @region.tenure(later) is some(:granted(_)) }
    invariant @has_same_links_as(old self) and @region.has_same_units_as(old @region)
    invariant @keeps_to_caps(old self) and @keeps_line_served(old self)

    @recall_one(extent, waiter, now)
  }

  pause = if chosen.is_empty() { @timing.resend_after } else { @timing.idle_after }
  @peers[waiter].review_at = now + pause
}

fn Relay.recall_one(edit self, extent: Size, waiter: Owner, now: MonotonicTime) {
  proved require @region.tenure(extent) is some(:granted(_)), waiter < @peers.size
  claim never panics
  claim @keeps_line_served(old self)
  claim every other: Size {
    other == extent or @region.tenure(other) == (old @region).tenure(other)
  }

  claim @has_same_links_as(old self) and @region.has_same_units_as(old @region)

  owner = @region.extents[extent].owner() else panic("a granted extent has an owner")
  @peers[owner].recall(extent, edit @region)
  @peers[waiter].silent[owner] = extent
  @turn_down(owner, now)
}

fn Relay.take_back(edit self, owner: Owner, packet: Packet, now: MonotonicTime) fails BadPacket {
  proved require @expects(owner, packet) and packet.kind is :given_up | :given_up_full
  proved require not @peers[owner].has_left
  claim never panics except [numbers.run_out]
  claim if fails { identical(self, Relay { ..old self, parts: @parts }) }
  claim if succeeds {
    @has_accepted(old self, packet) and @peers[owner].link.has_absorbed(packet, now)
  }

  claim @region.keeps_blocks_of(old @region) and @region.owes_no_more_than(old @region)
  claim every index, before in old @region.extents {
    @region.extents[index] == before
      or (before.tenure == :recalled(owner) and (old @region).is_given_up_by(packet, owner, index))
  }

  ranges.read(packet.body, @region.layout.extent_count, edit @parts)
  @region.reclaim(owner, @parts, packet.kind == :given_up_full)

  // No part is empty, so the packet names each extent that's lost.
  prove every part in @parts { ranges.names(packet.body, ranges.lowest_unit(part)) }

  // The sender loses just the units that the packet names, and its neighbors lose none.
  prove every other: Owner {
    every unit: Int {
      is_lost = other == owner and packet.kind == :given_up and ranges.names(packet.body, unit)
      Int(@region.lends(other, unit)) == Int((old @region).lends(other, unit)) - Int(is_lost)
    }
  }

  @peers[owner].recall_count -= @parts.size
  for left, part in reverse @parts {
    invariant @region.has_rooms_in(@spare) and every extent: Size {
      @spare.has(extent) == (old @spare.has(extent) or ranges.touches(@parts[left..], extent))
    }

    @spare.add(part.extent, @region.extents[part.extent].room())
  }

  @peers[owner].link.accept(packet, now)
}
