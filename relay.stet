// The side that owns the memory. Callers get its Relay from extents.stet, and it's a `pub module`
// only because `Relay.new` has to list the port that it uses.
//
// This file has its state, the rules that always hold of that, and the packets that it transmits.
// Each of its other jobs has a file in relay/, along with the spec functions for that job.

pub module

part relay/receiving, relay/lives, relay/blocks, relay/line
part relay/set_aside, relay/caps, relay/recalling, relay/accounts

import ./extents { BadPacket, Block, Layout, Timing }
import ./ledger { Standing }
import ./link { no_deadline }
import ./numbers
import ./packets { Life, Packet, SenderId }
import ./peer { Cap, Peer }
import ./ranges { Part }
import ./recalls
import ./region { Owner, Region }
import ./requests { Need }
import ./spares { Spares }

// It can't be copied, since two copies would grant the same extents.
pub unique type Relay {
  life: Life,
  region: Region,
  timing: Timing,
  spare: Spares,                        // The unowned extents that anyone may have.
  set_aside: Map<Size, Owner> = Map(),  // The others, each kept until a sender's block fits.
  peers: List<Peer> = [],
  owners: Map<SenderId, Owner> = Map(),
  waiting: List<Owner> = [],  // The senders that have asked for room, in the order of their turns.
  review_at: MonotonicTime = no_deadline,  // No waiting sender's review is due before this.
  turn: Size = 0,  // The peer that `next_packet` tries first.
  parts: List<Part> = [],  // Scratch space, kept to save allocating it for each notice.
}
  // Its account of each sender follows from the packets between them.
  claim every owner, peer in @peers { peer.owner == owner and peer.agrees_with(@region) }
  claim every extent in @region.extents { (extent.owner() else -1) < @peers.size }

  // The indexes and lists match what they stand for.
  claim every id, owner in @owners { owner < @peers.size and @peers[owner].link.sender == id }
  claim every owner, peer in @peers { @owners.get(peer.link.sender) == owner }
  claim every extent: Size {
    Int(@spare.has(extent)) + Int(@set_aside.has(extent)) == Int(@region.tenure(extent) == :unowned)
  }
  claim @region.has_rooms_in(@spare)
  claim every _, owner in @set_aside { owner < @peers.size }
  claim @counts_set_aside()
  claim (every owner in @waiting { owner < @peers.size }) and @turn < max(@peers.size, 1)

  // A sender that has left has no place in line and nothing set aside. Nor has it any extent.
  claim every owner in @waiting { not @peers[owner].has_left }
  claim every _, owner in @set_aside { not @peers[owner].has_left }

  // Nothing is set aside for a sender that's over its cap.
  claim every peer in @peers { peer.fits_cap() or peer.set_aside_count == 0 }

  // At most half of the extents are ever set aside.
  claim 2 * @set_aside.size <= @region.extents.size + 1

  // Nothing that's granted or set aside takes a sender over its cap, and only `set_cap` changes
  // one.
  claim every method except [set_cap] { @keeps_to_caps(old self) }

  // What's set aside for a sender never keeps it from a spare extent that has room for its largest
  // waiting block.
  claim every pub method { @keeps_line_served(old self) }

  // A life that it has heard from is never forgotten, so earlier ones stay refused.
  claim every pub method {
    @life == old @life
      and every id: SenderId { @latest_life_of(id) >= (old self).latest_life_of(id) }
  }

  // A life that's due to be told of the relay's restart stays so, unless a higher one is heard.
  claim every pub method except [next_packet] { @still_has_to_tell(old self) }

  // Nothing but a packet takes an extent from its owner.
  claim every pub method except [receive] { @region.keeps_owners_of(old @region) }

  // Nothing but `free` gives a notice anything to free.
  claim every pub method except [free] { @region.owes_no_more_than(old @region) }

  // Nothing but `free` ends or changes a block.
  claim every pub method except [free] {
    every block: Block {
      not (old @region).has(block) or @region.keeps(old @region, block)
    }
  }

// Makes a relay that knows no senders. It needs a higher life than the one that it replaces.
pub fn Relay.new(layout: Layout, timing: Timing = Timing {}, life: Life = 0) -> Relay uses Random {
  claim result.layout() == layout and result.life() == life and result.has_served_line()
  claim every id: SenderId { result.standing_of(id) == Standing {} }

  Relay { life, region: Region.new(layout), timing, spare: Spares.new(layout.extent_count) }
}

// Starts to accept packets from a sender, in any life. Returns false if that id was admitted
// before.
pub fn Relay.admit(edit self, id: SenderId) -> ignorable Bool {
  claim identical(@region, old @region) and @keeps_ledgers_of(old self)

  if @owners.has(id) { return false }
  owner = Owner(@peers.size)
  @owners[id] = owner
  @peers.push(Peer.new(id, 0, owner, @timing, none))
  true
}

// Replaces `packet` with one to transmit, and returns who it's for, or none if nothing is due. The
// senders take turns, so a caller that can only transmit a few packets needn't ask for them all.
pub fn Relay.next_packet(edit self, now: MonotonicTime, edit packet: List<u8>) -> SenderId? {
  claim never panics except [numbers.run_out]

  // A notice of freeing names only units that were freed, and a packet is always one that was
  // queued.
  claim @has_only_queued_since(old self)
  claim if result is some(id) and packets.parse(packet) returns sent {
    sent.lives.relay == @life
      and sent.lives.sender <= @latest_life_of(id)
      and @standing_of(id).ledger_for(sent.lives.sender).may_send(id, packet)
  }

  if now >= @review_at { @recall_for_waiters(now) }
  for _ in 0..@peers.size {
    invariant @has_only_queued_since(old self) and @keeps_to_caps(old self)
    invariant @keeps_line_served(old self)
    invariant every index, peer in @peers { peer.owner == index and peer.agrees_with(@region) }

    prove @owners.get(@peers[@turn].link.sender) == @turn
    owner = Owner(@turn)
    @turn = if @turn + 1 < @peers.size { @turn + 1 } else { 0 }
    @queue_notices(owner, now)
    edit peer = @peers[owner]
    if peer.next_packet(@life, now, edit packet) { return peer.link.sender }
  }

  none
}

// Turns the news that's due for a sender into numbered notices.
fn Relay.queue_notices(edit self, owner: Owner, now: MonotonicTime) {
  proved require owner < @peers.size
  claim never panics except [numbers.run_out]
  claim @keeps_line_served(old self)
  claim @has_only_queued_since(old self)

  had_grant = not @peers[owner].to_grant.is_empty()
  @peers[owner].queue_notices(edit @region, now, edit @parts)

  // Its cap may have been lowered while that grant waited.
  if had_grant { @recall_extras(owner) }
}

// Returns who has an extent, or none if it's spare or set aside. A recalled one is its sender's
// until that confirms giving it up.
pub fn Relay.owner_of(self, extent: Size) -> SenderId? {
  require extent < @region.extents.size

  @peers[try @region.extents[extent].owner()].link.sender
}

// The rest of this file is only for proofs.

spec fn Relay.has_same_senders_as(self, before: Relay) -> Bool {
  @life == before.life and identical(@owners, before.owners) and @peers.size == before.peers.size
}

spec fn Relay.has_same_links_as(self, before: Relay) -> Bool {
  @has_same_senders_as(before)
    and every owner, peer in before.peers { @peers[owner].has_same_link_as(peer) }
}

// Whether every block and owner is as it was, no packet has been accepted, and any new notice of
// freeing names only units that were freed, in its own sender's extents, and not yet reported.
spec fn Relay.has_only_queued_since(self, before: Relay) -> Bool {
  @region.keeps_blocks_of(before.region)
    and @region.keeps_owners_of(before.region)
    and @region.owes_no_more_than(before.region)
    and @has_same_senders_as(before)
    and every owner, peer in before.peers {
      @peers[owner].link.carries_on_from(peer.link)
        and @peers[owner].has_same_lives_as(peer)
        and @peers[owner].has_freed_only(peer, before.region)
    }
}
