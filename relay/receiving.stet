// Checks each packet that arrives, and passes it to the part of the relay that acts on its kind.
part of relay

// Takes a packet from any sender, and returns the block that it brings, if that's new. A packet
// that's refused changes nothing.
pub fn Relay.receive(edit self, bytes: [u8], now: MonotonicTime) -> Block? fails BadPacket {
  spec packet = packets.parse(bytes)

  claim never panics except [numbers.run_out]
  claim @region.keeps_blocks_of(old @region)
  claim if fails { identical(self, Relay { ..old self, parts: @parts }) }
  claim if succeeds {
    if @is_outdated(packet) {
      @has_noted(old self, packet)
    } else if (old self).is_new_life(packet) {
      @has_begun(old self, packet)
    } else {
      @has_accepted(old self, packet)
    }
  }

  // This is as much of that as network.stet needs.
  claim if succeeds {
    before = (old self).standing_of(packet.sender)
    after = @standing_of(packet.sender)
    life = packet.lives.sender
    before.life <= after.life <= life
      and after.ledger_for(life).has_at_most_heard(before.ledger_for(life), packet)
  } by {
    hears_at_most(self, old self, packet)
  }

  // Once a life has been heard from, every packet of an earlier one is refused.
  claim if succeeds { @latest_life_of(packet.sender) == packet.lives.sender }
  claim if packets.parse(bytes) returns late
      and late.lives.sender < (old self).latest_life_of(late.sender) {
    fails :wrong_life
  }

  // A packet for another life of the relay brings no block, and changes no extent.
  claim if succeeds and (packet.lives.relay else @life) != @life {
    result is none and identical(@region, old @region)
  }

  // A new life has shown the relay's layout. Each extent of the earlier ones is spare, or granted
  // anew.
  claim if succeeds and (old self).is_new_life(packet) {
    result is none
      and requests.read(packet.body, @region.layout) succeeds
      and every index, before in old @region.extents {
        before.owner() != @owners.get(packet.sender)
          or @region.extents[index].tenure is :unowned | :granting(_)
      }
  }

  // A new block has the packet's place and bytes, and shares no unit with one that was held
  // already. It's in an extent of the sender that the packet names.
  claim if succeeds and result is some(block) {
    @region.has_bytes(block, packets.block_bytes(packet.body))
      and block.sender == packet.sender
      and block.offset == packets.block_start(packet.body) * @region.layout.unit_size
      and (every other: Block { not (old @region).has(other) or other.is_apart_from(block) })
      and every at in block.offset..block.offset + block.size {
        @region.holds(at) and @region.owner_at(at) == @owners.get(packet.sender)
      }
  }

  // An extent leaves its owner only if it's recalled, and a new packet from that owner says that
  // this very extent is given up, and hands back every unit there that was the owner's to use. Or
  // else that packet is the owner's farewell, or the first of a higher life.
  claim every index, before in old @region.extents {
    if before.owner() is some(owner) and @region.extents[index].owner() != owner {
      is_handed_back = before.tenure == :recalled(owner)
        and packet.kind is :given_up | :given_up_full
        and (old @region).is_given_up_by(packet, owner, index)
      @owners.get(packet.sender) == owner
        and not @is_outdated(packet)
        and not (old self).has_seen(packet)
        and (is_handed_back or packet.kind == :farewell or (old self).is_new_life(packet))
    }
  }

  // A repeat brings no block, and changes nothing but the link's record of receipts.
  claim if succeeds { @is_outdated(packet) or @has_seen(packet) }
  claim if succeeds and (old self).has_seen(packet) {
    result is none
      and identical(self, Relay { ..old self, peers: @peers })
      and every index, peer in old @peers {
        identical(@peers[index], Peer { ..peer, link: @peers[index].link })
      }
  }

  // The very same bytes, straight afterward, change nothing at all (proved.stet).
  claim if succeeds { @has_absorbed(bytes, now) }
  claim if (old self).has_absorbed(bytes, now) {
    succeeds and result is none and identical(self, old self)
  }

  arrival = packets.parse(bytes)
  owner = @owners.get(arrival.sender) else fail :misaddressed
  relay_life = arrival.lives.relay else @life
  if arrival.lives.sender < @peers[owner].latest_life or relay_life > @life { fail :wrong_life }
  if relay_life < @life {
    if arrival.kind.author != :sender { fail :misaddressed }
    @peers[owner].latest_life = arrival.lives.sender
    @peers[owner].is_unaware = true
    return none
  }

  if arrival.lives.sender > @peers[owner].life { @begin_life(owner, arrival) }
  @peers[owner].link.check(arrival)

  // A request or a confirmation that a farewell has overtaken has nothing left to change.
  is_overtaken = @peers[owner].has_left and arrival.kind != :block
  if is_overtaken or not @peers[owner].link.is_new(arrival) {
    @peers[owner].link.accept(arrival, now)
    return none
  }

  // Each of these four accepts its packet last, so that one that's refused keeps its number.
  match arrival.kind {
    :block => return @take_block(owner, arrival, now)
    :request | :revision | :greeting => @take_request(owner, arrival, now)
    :given_up | :given_up_full => @take_back(owner, arrival, now)
    :farewell => @take_farewell(owner, arrival, now)
    else => panic("the link passes on only numbered packets from the other side")
  }

  @grant_spare_extents(now)
  none
}

// The rest of this file is only for proofs.

spec fn Relay.has_seen(self, packet: Packet) -> Bool {
  @owners.get(packet.sender) is some(owner)
    and owner < @peers.size
    and not @is_outdated(packet)
    and packet.lives.sender == @peers[owner].life
    and not @peers[owner].link.is_new(packet)
}

spec fn Relay.has_absorbed(self, bytes: [u8], now: MonotonicTime) -> Bool {
  packets.parse(bytes) returns packet
    and @owners.get(packet.sender) is some(owner)
    and packet.lives.sender == @peers[owner].latest_life
    and (packet.lives.relay else @life) <= @life
    and if @is_outdated(packet) {
      packet.kind.author == :sender and @peers[owner].is_unaware
    } else {
      packet.lives.sender == @peers[owner].life and @peers[owner].link.has_absorbed(packet, now)
    }
}

spec fn Relay.expects(self, owner: Owner, packet: Packet) -> Bool {
  owner < @peers.size
    and @peers[owner].link.can_accept(packet)
    and @peers[owner].link.is_new(packet)
}

// Whether every sender's link but the packet's is as it was.
spec fn Relay.spares_neighbors(self, before: Relay, packet: Packet) -> Bool {
  @has_same_senders_as(before)
    and @owners.has(packet.sender)
    and every owner, peer in before.peers {
      @owners.get(packet.sender) == owner or @peers[owner].has_same_link_as(peer)
    }
}

// Whether one sender's link has accepted the packet, and no other link has changed.
spec fn Relay.has_accepted(self, before: Relay, packet: Packet) -> Bool {
  @spares_neighbors(before, packet)
    and @owners.get(packet.sender) is some(owner)
    and @peers[owner].has_accepted(before.peers[owner], packet)
}

// Whichever way a packet was taken, its sender's ledger has gained no more than that packet.
proof fn hears_at_most(relay: Relay, earlier: Relay, packet: Packet) {
  require if relay.is_outdated(packet) {
    relay.has_noted(earlier, packet)
      and earlier.standing_of(packet.sender).life <= packet.lives.sender
  } else if earlier.is_new_life(packet) {
    relay.has_begun(earlier, packet)
  } else {
    relay.has_accepted(earlier, packet)
      and earlier.standing_of(packet.sender).life == packet.lives.sender
  }

  spec before = earlier.standing_of(packet.sender)
  spec after = relay.standing_of(packet.sender)
  spec life = packet.lives.sender
  claim before.life <= after.life <= life
    and after.ledger_for(life).has_at_most_heard(before.ledger_for(life), packet)
}
