// How a sender's life ends, by a restart or a farewell, and what the relay knows of lives.
part of relay

// Ends a sender's earlier life, unless the first packet of its new one is going to be refused.
fn Relay.begin_life(edit self, owner: Owner, packet: Packet) fails BadPacket {
  proved require @owners.get(packet.sender) == owner
    and packet.lives.sender >= @peers[owner].latest_life
  claim never panics
  claim if fails { identical(self, old self) }
  claim @region.keeps_blocks_of(old @region) and @region.owes_no_more_than(old @region)
  claim if succeeds {
    peer = @peers[owner]
    @has_replaced(old self, owner, peer)
      and identical(peer, (old @peers[owner]).after_restarting(packet.lives.sender, owner, @timing))
      and @expects(owner, packet)
      and packet.kind.has_layout
      and requests.read(packet.body, @region.layout) succeeds
  }

  peer = @peers[owner].after_restarting(packet.lives.sender, owner, @timing)
  peer.link.check(packet)
  if not packet.kind.has_layout { fail :wrong_life }
  _ = requests.read(packet.body, @region.layout)
  @start_afresh(owner, peer)
}

fn Relay.take_farewell(edit self, owner: Owner, packet: Packet, now: MonotonicTime)
    fails BadPacket {
  proved require @expects(owner, packet) and packet.kind == :farewell
  claim never panics except [numbers.run_out]
  claim if requests.read(packet.body, @region.layout) succeeds { never fails }
  claim if fails { identical(self, old self) }
  claim if succeeds {
    @has_accepted(old self, packet) and @peers[owner].link.has_absorbed(packet, now)
  }

  claim if succeeds { @region.has_vacated(old @region, owner, 0) }
  claim @region.keeps_blocks_of(old @region) and @region.owes_no_more_than(old @region)

  _ = requests.read(packet.body, @region.layout)
  @start_afresh(owner, @peers[owner].after_leaving())
  @peers[owner].link.accept(packet, now)
}

// Takes back all that a sender has or waits for, and replaces its record. Its blocks stay held.
fn Relay.start_afresh(edit self, owner: Owner, take peer: Peer) {
  proved require owner < @peers.size and peer.link.sender == @peers[owner].link.sender
  proved require peer.owner == owner and peer.has_nothing() and peer.cap == @peers[owner].cap
  claim never panics
  claim @has_replaced(old self, owner, peer)

  @make_all_spare(owner)
  @waiting.retain(waiter => waiter != owner)
  @region.vacate(owner, edit @spare)
  @peers[owner] = peer
}

// The rest of this file is only for proofs.

// Whether a packet is for an earlier life of the relay.
spec fn Relay.is_outdated(self, packet: Packet) -> Bool { (packet.lives.relay else @life) < @life }

spec fn Relay.is_new_life(self, packet: Packet) -> Bool {
  not @is_outdated(packet) and packet.lives.sender > @standing_of(packet.sender).life
}

spec fn Relay.still_has_to_tell(self, before: Relay) -> Bool {
  @peers.size >= before.peers.size and every owner, peer in before.peers {
    if peer.is_unaware {
      @peers[owner].is_unaware or @peers[owner].latest_life > peer.latest_life
    }
  }
}

// Likewise, but that link is a new one, with the packet's life.
spec fn Relay.has_begun(self, before: Relay, packet: Packet) -> Bool {
  @spares_neighbors(before, packet)
    and @owners.get(packet.sender) is some(owner)
    and @peers[owner].has_accepted(
      before.peers[owner].after_restarting(packet.lives.sender, owner, before.timing),
      packet,
    )
}

// Whether all that has changed is that the packet's life is known, and is due to be told.
spec fn Relay.has_noted(self, before: Relay, packet: Packet) -> Bool {
  identical(self, Relay { ..before, peers: @peers })
    and @peers.size == before.peers.size
    and @owners.has(packet.sender)
    and every owner, peer in before.peers {
      told = Peer { ..peer, latest_life: packet.lives.sender, is_unaware: true }
      identical(@peers[owner], if @owners.get(packet.sender) == owner { told } else { peer })
    }
}

// Whether one sender has a new record, and has lost all that it had or waited for.
spec fn Relay.has_replaced(self, before: Relay, owner: Owner, peer: Peer) -> Bool {
  @has_same_senders_as(before)
    and @timing == before.timing
    and @region.has_vacated(before.region, owner, 0)
    and @has_nothing_for(peer.link.sender)
    and every index, other in before.peers {
      identical(@peers[index], if index == owner { peer } else { other })
    }
}
