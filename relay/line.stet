// The line of senders that are waiting for room: how one joins it, is granted extents, or is turned
// down.
part of relay

fn Relay.take_request(edit self, owner: Owner, packet: Packet, now: MonotonicTime) fails BadPacket {
  proved require @expects(owner, packet) and packet.kind is :request | :revision | :greeting
  proved require not @peers[owner].has_left
  claim never panics except [numbers.run_out]
  claim if requests.read(packet.body, @region.layout) succeeds { never fails }
  claim if fails { identical(self, old self) }
  claim if succeeds {
    @has_accepted(old self, packet) and @peers[owner].link.has_absorbed(packet, now)
  }

  claim identical(@region, old @region)

  need = requests.read(packet.body, @region.layout)
  if packet.number >= @peers[owner].need_number {
    if need.most < @peers[owner].need.most { @make_all_spare(owner) }
    @peers[owner].need = need
    @peers[owner].need_number = packet.number
  }

  if packet.kind == :request and not @waiting.has(owner) {
    @waiting.push(owner)
    @peers[owner].asked_at = now
    @peers[owner].review_at = now
    @review_at = min(@review_at, now)
  }

  @peers[owner].link.accept(packet, now)
}

// Serves the sender with the fewest extents first, of those that can use what's spare, and are
// under their caps or can trade for it.
fn Relay.grant_spare_extents(edit self, now: MonotonicTime) {
  claim never panics
  claim @has_same_links_as(old self) and @region.has_only_granted_since(old @region)

  // However many senders wait at their caps, no other is left waiting for room that's spare.
  claim every waiter in @waiting {
    @peers[waiter].is_at_cap() or @spare.has_no_room_for(@peers[waiter].need.least)
  }

  claim @has_served_line()

  while not @waiting.is_empty() and @spare.roomiest() is some((extent, room)) {
    invariant @has_same_links_as(old self) and @region.has_only_granted_since(old @region)
    invariant @keeps_to_caps(old self) and @counts_set_aside()

    prove every waiter in @waiting { waiter < @peers.size }
    may_set_aside = @set_aside.size < recalls.max_out_of_use(@region.extents)
    able = @waiting.filter(waiter => {
      peer = @peers[waiter]
      (peer.is_under_cap() and (may_set_aside or peer.need.least <= room))
        or (peer.room_to_trade_for() is some(needed) and needed <= room)
    })

    owner = able.min_by(waiter => @peers[waiter].extent_count) else return
    @waiting.retain(waiter => waiter != owner)
    if not @peers[owner].is_under_cap() {
      @trade(extent, owner, now)
      continue
    }

    // One extent is set aside for its largest block before its smaller ones are served, and more
    // only if they'd be no use to it. Each takes a turn in the line, just as a grant does.
    Need { least, most } = @peers[owner].need
    if may_set_aside and room < most and (room < least or @peers[owner].set_aside_count == 0) {
      @set_aside_one(extent, owner)
      @waiting.push(owner)
    } else {
      @grant(owner, min(@peers[owner].wanted(), @spare.size.ceil_div(2)), now)
    }
  }
}

// Grants up to `count` of the roomiest spare extents, but none that's no use to the sender.
fn Relay.grant(edit self, owner: Owner, count: Size, now: MonotonicTime) {
  proved require owner < @peers.size and not @peers[owner].has_left
  proved require @peers[owner].cap_allows(count)
  claim never panics
  claim @has_same_links_as(old self) and @region.has_only_granted_since(old @region)

  need = @peers[owner].need
  var is_met = false
  for done in 0..count {
    invariant @keeps_to_caps(old self) and @peers[owner].cap_allows(count - done)

    (extent, room) = @spare.roomiest() else break
    if room < need.least { break }
    if room >= need.most { is_met = true }
    @grant_one(extent, owner, now)
  }

  @note_grant(owner, is_met, now)
}

fn Relay.grant_one(edit self, extent: Size, owner: Owner, now: MonotonicTime) {
  proved require @spare.has(extent), owner < @peers.size and not @peers[owner].has_left
  proved require @peers[owner].cap_allows(1)
  claim never panics
  claim @has_same_links_as(old self) and @region.has_only_granted_since(old @region)

  prove @region.tenure(extent) == :unowned and not @set_aside.has(extent)
  @spare.remove(extent)
  @region.grant(extent, owner, now)
  @peers[owner].to_grant.push(extent)
  @peers[owner].extent_count += 1
  prove every other: Owner {
    @region.granted_count(other) == (old @region).granted_count(other) + Int(other == owner)
      and @region.recalled_count(other) == (old @region).recalled_count(other)
  }

  prove every other: Owner {
    every unit: Int {
      @region.lends(other, unit) == (old @region).lends(other, unit)
    }
  }
}

// A need is met by room for the sender's largest block.
fn Relay.note_grant(edit self, owner: Owner, is_met: Bool, now: MonotonicTime) {
  proved require owner < @peers.size
  claim never panics
  claim @has_same_links_as(old self) and identical(@region, old @region)

  @peers[owner].granted_at = now
  @peers[owner].leave_line(now)
  if is_met { @make_all_spare(owner) }
}

// Ends a sender's request, if it has one. A sender that has an idle extent, or is losing one,
// would otherwise keep its place in line and be granted what was recalled for someone else.
fn Relay.turn_down(edit self, owner: Owner, now: MonotonicTime) {
  claim never panics
  claim @keeps_line_served(old self)
  claim @has_same_links_as(old self) and identical(@region, old @region)

  _ = @waiting.remove(@waiting.find(owner) else return)
  @peers[owner].review_at = no_deadline
  @peers[owner].leave_line(now)
  @peers[owner].is_turned_down = true
}

// The rest of this file is only for proofs.

// Whether no sender in line could place its largest block in a spare extent, leaving out those
// whose caps are taken up by extents that they've been granted.
spec fn Relay.has_served_line(self) -> Bool {
  every waiter in @waiting {
    if @peers.get(waiter) is some(peer) {
      not peer.cap_allows(1 - peer.set_aside_count) or @spare.has_no_room_for(peer.need.most)
    }
  }
}

spec fn Relay.keeps_line_served(self, before: Relay) -> Bool {
  if before.has_served_line() { @has_served_line() }
}
