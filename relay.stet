// The side that owns the memory. Callers get its Relay from extents.stet, and it's a `pub module`
// only because `Relay.new` has to list the port that it uses.

pub module

part relay/lives, relay/blocks, relay/line, relay/set_aside
part relay/caps, relay/recalling

import ./extents { BadPacket, Block, Layout, Timing }
import ./ledger { Standing }
import ./link { no_deadline }
import ./numbers
import ./packets { Life, Packet, SenderId }
import ./peer { Cap, Peer }
import ./ranges { Part }
import ./recalls
import ./region { Owner, Region }
import ./requests { Need }
import ./spares { Spares }

// It can't be copied, since two copies would grant the same extents.
pub unique type Relay {
  life: Life,
  region: Region,
  timing: Timing,
  spare: Spares,                        // The unowned extents that anyone may have.
  set_aside: Map<Size, Owner> = Map(),  // The others, each kept until a sender's block fits.
  peers: List<Peer> = [],
  owners: Map<SenderId, Owner> = Map(),
  waiting: List<Owner> = [],  // The senders that have asked for room, in the order of their turns.
  review_at: MonotonicTime = no_deadline,  // No waiting sender's review is due before this.
  turn: Size = 0,  // The peer that `next_packet` tries first.
  parts: List<Part> = [],  // Scratch space, kept to save allocating it for each notice.
}
  // Its account of each sender follows from the packets between them.
  claim every owner, peer in @peers { peer.owner == owner and peer.agrees_with(@region) }
  claim every extent in @region.extents { (extent.owner() else -1) < @peers.size }

  // The indexes and lists match what they stand for.
  claim every id, owner in @owners { owner < @peers.size and @peers[owner].link.sender == id }
  claim every owner, peer in @peers { @owners.get(peer.link.sender) == owner }
  claim every extent: Size {
    Int(@spare.has(extent)) + Int(@set_aside.has(extent)) == Int(@region.tenure(extent) == :unowned)
  }
  claim @region.has_rooms_in(@spare)
  claim every _, owner in @set_aside { owner < @peers.size }
  claim @counts_set_aside()
  claim (every owner in @waiting { owner < @peers.size }) and @turn < max(@peers.size, 1)

  // A sender that has left has no place in line and nothing set aside. Nor has it any extent.
  claim every owner in @waiting { not @peers[owner].has_left }
  claim every _, owner in @set_aside { not @peers[owner].has_left }

  // Nothing is set aside for a sender that's over its cap.
  claim every peer in @peers { peer.fits_cap() or peer.set_aside_count == 0 }

  // At most half of the extents are ever set aside.
  claim 2 * @set_aside.size <= @region.extents.size + 1

  // Nothing that's granted or set aside takes a sender over its cap, and only `set_cap` changes
  // one.
  claim every method except [set_cap] { @keeps_to_caps(old self) }

  // What's set aside for a sender never keeps it from a spare extent that has room for its largest
  // waiting block.
  claim every pub method { @keeps_line_served(old self) }

  // A life that it has heard from is never forgotten, so earlier ones stay refused.
  claim every pub method {
    @life == old @life
      and every id: SenderId { @latest_life_of(id) >= (old self).latest_life_of(id) }
  }

  // A life that's due to be told of the relay's restart stays so, unless a higher one is heard.
  claim every pub method except [next_packet] { @still_has_to_tell(old self) }

  // Nothing but a packet takes an extent from its owner.
  claim every pub method except [receive] { @region.keeps_owners_of(old @region) }

  // Nothing but `free` gives a notice anything to free.
  claim every pub method except [free] { @region.owes_no_more_than(old @region) }

  // Nothing but `free` ends or changes a block.
  claim every pub method except [free] {
    every block: Block {
      not (old @region).has(block) or @region.keeps(old @region, block)
    }
  }

// Makes a relay that knows no senders. It needs a higher life than the one that it replaces.
pub fn Relay.new(layout: Layout, timing: Timing = Timing {}, life: Life = 0) -> Relay uses Random {
  claim result.layout() == layout and result.life() == life and result.has_served_line()
  claim every id: SenderId { result.standing_of(id) == Standing {} }

  Relay { life, region: Region.new(layout), timing, spare: Spares.new(layout.extent_count) }
}

// Starts to accept packets from a sender, in any life. Returns false if that id was admitted
// before.
pub fn Relay.admit(edit self, id: SenderId) -> ignorable Bool {
  claim identical(@region, old @region) and @keeps_ledgers_of(old self)

  if @owners.has(id) { return false }
  owner = Owner(@peers.size)
  @owners[id] = owner
  @peers.push(Peer.new(id, 0, owner, @timing, none))
  true
}

// Takes a packet from any sender, and returns the block that it brings, if that's new. A packet
// that's refused changes nothing.
pub fn Relay.receive(edit self, bytes: [u8], now: MonotonicTime) -> Block? fails BadPacket {
  spec packet = packets.parse(bytes)

  claim never panics except [numbers.run_out]
  claim @region.keeps_blocks_of(old @region)
  claim if fails { identical(self, Relay { ..old self, parts: @parts }) }
  claim if succeeds {
    if @is_outdated(packet) {
      @has_noted(old self, packet)
    } else if (old self).is_new_life(packet) {
      @has_begun(old self, packet)
    } else {
      @has_accepted(old self, packet)
    }
  }

  // This is as much of that as network.stet needs.
  claim if succeeds {
    before = (old self).standing_of(packet.sender)
    after = @standing_of(packet.sender)
    life = packet.lives.sender
    before.life <= after.life <= life
      and after.ledger_for(life).has_at_most_heard(before.ledger_for(life), packet)
  } by {
    hears_at_most(self, old self, packet)
  }

  // Once a life has been heard from, every packet of an earlier one is refused.
  claim if succeeds { @latest_life_of(packet.sender) == packet.lives.sender }
  claim if packets.parse(bytes) returns late
      and late.lives.sender < (old self).latest_life_of(late.sender) {
    fails :wrong_life
  }

  // A packet for another life of the relay brings no block, and changes no extent.
  claim if succeeds and (packet.lives.relay else @life) != @life {
    result is none and identical(@region, old @region)
  }

  // A new life has shown the relay's layout. Each extent of the earlier ones is spare, or granted
  // anew.
  claim if succeeds and (old self).is_new_life(packet) {
    result is none
      and requests.read(packet.body, @region.layout) succeeds
      and every index, before in old @region.extents {
        before.owner() != @owners.get(packet.sender)
          or @region.extents[index].tenure is :unowned | :granting(_)
      }
  }

  // A new block has the packet's place and bytes, and shares no unit with one that was held
  // already. It's in an extent of the sender that the packet names.
  claim if succeeds and result is some(block) {
    @region.has_bytes(block, packets.block_bytes(packet.body))
      and block.sender == packet.sender
      and block.offset == packets.block_start(packet.body) * @region.layout.unit_size
      and (every other: Block { not (old @region).has(other) or other.is_apart_from(block) })
      and every at in block.offset..block.offset + block.size {
        @region.holds(at) and @region.owner_at(at) == @owners.get(packet.sender)
      }
  }

  // An extent leaves its owner only if it's recalled, and a new packet from that owner says that
  // this very extent is given up, and hands back every unit there that was the owner's to use. Or
  // else that packet is the owner's farewell, or the first of a higher life.
  claim every index, before in old @region.extents {
    if before.owner() is some(owner) and @region.extents[index].owner() != owner {
      is_handed_back = before.tenure == :recalled(owner)
        and packet.kind is :given_up | :given_up_full
        and (old @region).is_given_up_by(packet, owner, index)
      @owners.get(packet.sender) == owner
        and not @is_outdated(packet)
        and not (old self).has_seen(packet)
        and (is_handed_back or packet.kind == :farewell or (old self).is_new_life(packet))
    }
  }

  // A repeat brings no block, and changes nothing but the link's record of receipts.
  claim if succeeds { @is_outdated(packet) or @has_seen(packet) }
  claim if succeeds and (old self).has_seen(packet) {
    result is none
      and identical(self, Relay { ..old self, peers: @peers })
      and every index, peer in old @peers {
        identical(@peers[index], Peer { ..peer, link: @peers[index].link })
      }
  }

  // The very same bytes, straight afterward, change nothing at all (proved.stet).
  claim if succeeds { @has_absorbed(bytes, now) }
  claim if (old self).has_absorbed(bytes, now) {
    succeeds and result is none and identical(self, old self)
  }

  arrival = packets.parse(bytes)
  owner = @owners.get(arrival.sender) else fail :misaddressed
  relay_life = arrival.lives.relay else @life
  if arrival.lives.sender < @peers[owner].latest_life or relay_life > @life { fail :wrong_life }
  if relay_life < @life {
    if arrival.kind.author != :sender { fail :misaddressed }
    @peers[owner].latest_life = arrival.lives.sender
    @peers[owner].is_unaware = true
    return none
  }

  if arrival.lives.sender > @peers[owner].life { @begin_life(owner, arrival) }
  @peers[owner].link.check(arrival)

  // A request or a confirmation that a farewell has overtaken has nothing left to change.
  is_overtaken = @peers[owner].has_left and arrival.kind != :block
  if is_overtaken or not @peers[owner].link.is_new(arrival) {
    @peers[owner].link.accept(arrival, now)
    return none
  }

  // Each of these four accepts its packet last, so that one that's refused keeps its number.
  match arrival.kind {
    :block => return @take_block(owner, arrival, now)
    :request | :revision | :greeting => @take_request(owner, arrival, now)
    :given_up | :given_up_full => @take_back(owner, arrival, now)
    :farewell => @take_farewell(owner, arrival, now)
    else => panic("the link passes on only numbered packets from the other side")
  }

  @grant_spare_extents(now)
  none
}

// Replaces `packet` with one to transmit, and returns who it's for, or none if nothing is due. The
// senders take turns, so a caller that can only transmit a few packets needn't ask for them all.
pub fn Relay.next_packet(edit self, now: MonotonicTime, edit packet: List<u8>) -> SenderId? {
  claim never panics except [numbers.run_out]

  // A notice of freeing names only units that were freed, and a packet is always one that was
  // queued.
  claim @has_only_queued_since(old self)
  claim if result is some(id) and packets.parse(packet) returns sent {
    sent.lives.relay == @life
      and sent.lives.sender <= @latest_life_of(id)
      and @standing_of(id).ledger_for(sent.lives.sender).may_send(id, packet)
  }

  if now >= @review_at { @recall_for_waiters(now) }
  for _ in 0..@peers.size {
    invariant @has_only_queued_since(old self) and @keeps_to_caps(old self)
    invariant @keeps_line_served(old self)
    invariant every index, peer in @peers { peer.owner == index and peer.agrees_with(@region) }

    prove @owners.get(@peers[@turn].link.sender) == @turn
    owner = Owner(@turn)
    @turn = if @turn + 1 < @peers.size { @turn + 1 } else { 0 }
    @queue_notices(owner, now)
    edit peer = @peers[owner]
    if peer.next_packet(@life, now, edit packet) { return peer.link.sender }
  }

  none
}

// Turns the news that's due for a sender into numbered notices.
fn Relay.queue_notices(edit self, owner: Owner, now: MonotonicTime) {
  proved require owner < @peers.size
  claim never panics except [numbers.run_out]
  claim @keeps_line_served(old self)
  claim @has_only_queued_since(old self)

  had_grant = not @peers[owner].to_grant.is_empty()
  @peers[owner].queue_notices(edit @region, now, edit @parts)

  // Its cap may have been lowered while that grant waited.
  if had_grant { @recall_extras(owner) }
}

// Returns who has an extent, or none if it's spare or set aside. A recalled one is its sender's
// until that confirms giving it up.
pub fn Relay.owner_of(self, extent: Size) -> SenderId? {
  require extent < @region.extents.size

  @peers[try @region.extents[extent].owner()].link.sender
}

// The rest of this file is only for proofs.

spec fn Relay.has_seen(self, packet: Packet) -> Bool {
  @owners.get(packet.sender) is some(owner)
    and owner < @peers.size
    and not @is_outdated(packet)
    and packet.lives.sender == @peers[owner].life
    and not @peers[owner].link.is_new(packet)
}

spec fn Relay.has_absorbed(self, bytes: [u8], now: MonotonicTime) -> Bool {
  packets.parse(bytes) returns packet
    and @owners.get(packet.sender) is some(owner)
    and packet.lives.sender == @peers[owner].latest_life
    and (packet.lives.relay else @life) <= @life
    and if @is_outdated(packet) {
      packet.kind.author == :sender and @peers[owner].is_unaware
    } else {
      packet.lives.sender == @peers[owner].life and @peers[owner].link.has_absorbed(packet, now)
    }
}

spec fn Relay.expects(self, owner: Owner, packet: Packet) -> Bool {
  owner < @peers.size
    and @peers[owner].link.can_accept(packet)
    and @peers[owner].link.is_new(packet)
}

// What network.stet needs to know of a relay.
pub spec fn Relay.layout(self) -> Layout { @region.layout }
pub spec fn Relay.life(self) -> Life { @life }

internal spec fn Relay.standing_of(self, id: SenderId) -> Standing {
  if @owners.get(id) is some(owner) and owner < @peers.size {
    @peers[owner].standing()
  } else {
    Standing {}
  }
}

pub spec fn Relay.latest_life_of(self, id: SenderId) -> Life { @standing_of(id).latest_life }

pub spec fn Relay.has(self, block: Block) -> Bool { @region.has(block) }
pub spec fn Relay.holds(self, at: Int) -> Bool { @region.holds(at) }

pub spec fn Relay.is_owner(self, id: SenderId, extent: Int) -> Bool {
  @owners.get(id) is some(owner)
    and @region.extents.get(extent) is some(found)
    and found.owner() == owner
}

pub spec fn Relay.lends(self, id: SenderId, unit: Int) -> Bool {
  @owners.get(id) is some(owner) and @region.lends(owner, unit)
}

// Whether a sender has no extent, no place in line and nothing set aside.
pub spec fn Relay.has_nothing_for(self, id: SenderId) -> Bool {
  if @owners.get(id) is some(owner) {
    @region.has_none_for(owner)
      and not @waiting.has(owner)
      and every _, other in @set_aside { other != owner }
  }
}

internal proof fn balances(relay: Relay, id: SenderId, unit: Int) {
  spec standing = relay.standing_of(id)
  claim standing.ledger.is_valid() and standing.life <= standing.latest_life
  claim if standing.has_left {
    relay.has_nothing_for(id)
  } else {
    Int(relay.lends(id, unit)) == standing.ledger.balance(unit, relay.layout().unit_size)
  }
}

pub spec fn Relay.keeps_ledgers_of(self, before: Relay) -> Bool {
  @life == before.life and every id: SenderId { @standing_of(id) == before.standing_of(id) }
}

spec fn Relay.has_same_senders_as(self, before: Relay) -> Bool {
  @life == before.life and identical(@owners, before.owners) and @peers.size == before.peers.size
}

spec fn Relay.has_same_links_as(self, before: Relay) -> Bool {
  @has_same_senders_as(before)
    and every owner, peer in before.peers { @peers[owner].has_same_link_as(peer) }
}

// Whether every sender's link but the packet's is as it was.
spec fn Relay.spares_neighbors(self, before: Relay, packet: Packet) -> Bool {
  @has_same_senders_as(before)
    and @owners.has(packet.sender)
    and every owner, peer in before.peers {
      @owners.get(packet.sender) == owner or @peers[owner].has_same_link_as(peer)
    }
}

// Whether one sender's link has accepted the packet, and no other link has changed.
spec fn Relay.has_accepted(self, before: Relay, packet: Packet) -> Bool {
  @spares_neighbors(before, packet)
    and @owners.get(packet.sender) is some(owner)
    and @peers[owner].has_accepted(before.peers[owner], packet)
}

// Whether every block and owner is as it was, no packet has been accepted, and any new notice of
// freeing names only units that were freed, in its own sender's extents, and not yet reported.
spec fn Relay.has_only_queued_since(self, before: Relay) -> Bool {
  @region.keeps_blocks_of(before.region)
    and @region.keeps_owners_of(before.region)
    and @region.owes_no_more_than(before.region)
    and @has_same_senders_as(before)
    and every owner, peer in before.peers {
      @peers[owner].link.carries_on_from(peer.link)
        and @peers[owner].has_same_lives_as(peer)
        and @peers[owner].has_freed_only(peer, before.region)
    }
}

// Whichever way a packet was taken, its sender's ledger has gained no more than that packet.
proof fn hears_at_most(relay: Relay, earlier: Relay, packet: Packet) {
  require if relay.is_outdated(packet) {
    relay.has_noted(earlier, packet)
      and earlier.standing_of(packet.sender).life <= packet.lives.sender
  } else if earlier.is_new_life(packet) {
    relay.has_begun(earlier, packet)
  } else {
    relay.has_accepted(earlier, packet)
      and earlier.standing_of(packet.sender).life == packet.lives.sender
  }

  spec before = earlier.standing_of(packet.sender)
  spec after = relay.standing_of(packet.sender)
  spec life = packet.lives.sender
  claim before.life <= after.life <= life
    and after.ledger_for(life).has_at_most_heard(before.ledger_for(life), packet)
}
