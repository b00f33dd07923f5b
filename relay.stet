// The side that owns the memory.
import ./layout { Layout }
import ./link { no_deadline }
import ./packets { Packet, SenderId }
import ./peer { Peer }
import ./ranges { Part }
import ./recalls
import ./refusals { BadPacket }
import ./region { Block, Owner, Region }
import ./timing { Timing }

// It can't be copied, since two copies would grant the same extents.
pub unique type Relay {
  region: Region,
  timing: Timing,
  spare: List<Size>,  // The extents that nobody has. The last is granted first.
  peers: List<Peer> = [],
  owners: Map<SenderId, Owner> = Map(),
  waiting: List<Owner> = [],  // The senders that have asked for room, in the order they asked.
  review_at: MonotonicTime = no_deadline,  // No waiting sender's review is due before this.
  turn: Size = 0,  // The peer that `next_packet` tries first.
  parts: List<Part> = [],  // Scratch space, kept to save allocating it for each notice.
}
  // Nothing but `free` ends or changes a block.
  claim every pub method except [free] {
    every block: Block {
      not (old @region).has(block) or @region.keeps(old @region, block)
    }
  }

pub fn Relay.new(layout: Layout, timing: Timing = Timing {}) -> Relay {
  spare = List<Size>.filled_by(layout.extent_count, i => layout.extent_count - 1 - i)
  Relay { region: Region.new(layout), timing, spare }
}

// Starts to accept packets from a sender. Returns false if that id was admitted before.
pub fn Relay.admit(edit self, id: SenderId) -> ignorable Bool {
  if @owners.has(id) { return false }
  @owners[id] = Owner(@peers.size)
  @peers.push(Peer.new(id, @timing))
  true
}

// Takes a packet from any sender, and returns the block that it brings, if that's new. A packet
// that's refused changes nothing.
pub fn Relay.receive(edit self, bytes: [u8], now: MonotonicTime) -> Block? fails BadPacket {
  claim @region.keeps_blocks_of(old @region)
  claim if fails {
    identical(@region, old @region) and identical(@peers, old @peers)
  }

  // A new block has the packet's bytes, and shares no unit with one that was held already.
  claim if succeeds and result is some(block) {
    @region.has(block)
      and @read(block) == packets.block_bytes(packets.parse(bytes).body)
      and every other: Block { not (old @region).has(other) or other.is_apart_from(block) }
  }

  @handle(packets.parse(bytes), now)
}

fn Relay.handle(edit self, packet: Packet, now: MonotonicTime) -> Block? fails BadPacket {
  claim @region.keeps_blocks_of(old @region)
  claim if fails {
    identical(@region, old @region) and identical(@peers, old @peers)
  }

  // A new block is held from now on, in an extent of the sender that the packet names.
  claim if succeeds and result is some(block) {
    every at in block.offset..block.offset + block.size {
      @region.holds(at) and @region.owner_at(at) == @owners.get(packet.sender)
    }
  }

  claim if succeeds and result is some(block) {
    @region.has(block)
      and @read(block) == packets.block_bytes(packet.body)
      and every other: Block { not (old @region).has(other) or other.is_apart_from(block) }
  }

  // An extent leaves its owner only if it was recalled, and that owner now says it's given up.
  claim every index, before in old @region.extents {
    if before.owner() is some(owner) and @region.extents[index].owner() != owner {
      packet.kind == :given_up
        and @owners.get(packet.sender) == owner
        and before.tenure == :recalled(owner)
        and before.held == 0
    }
  }

  // A repeat brings no block, and changes nothing but the link's record of receipts.
  claim if succeeds { @has_seen(packet) }
  claim every other: Packet {
    if (old self).has_seen(other) { @has_seen(other) }
  }

  claim if succeeds and (old self).has_seen(packet) {
    result is none
      and identical(self, Relay { ..old self, peers: @peers })
      and every index, peer in old @peers {
        identical(@peers[index], Peer { ..peer, link: @peers[index].link })
      }
  }

  owner = @owners.get(packet.sender) else fail :misaddressed
  @peers[owner].link.check(packet)
  block = if @peers[owner].link.is_new(packet) { @apply(owner, packet, now) } else { none }
  @peers[owner].link.accept(packet, now)
  block
}

fn Relay.apply(edit self, owner: Owner, packet: Packet, now: MonotonicTime) -> Block?
    fails BadPacket {
  match packet.kind {
    :block => {
      (first_unit, bytes) = packets.parse_block(packet.body)
      return @region.store(owner, packet.sender, first_unit, bytes)
    }
    :request => if not @waiting.has(owner) {
      @waiting.push(owner)
      @peers[owner].asked_at = now
      @peers[owner].review_at = now
      @review_at = min(@review_at, now)
    }
    :given_up => {
      ranges.read(packet.body, @region.layout.extent_count, edit @parts)
      @region.reclaim(owner, @parts)
      @peers[owner].recall_count -= @parts.size
      for part in reverse @parts { @spare.push(part.extent) }
    }
    else => panic("the link passes on only numbered packets from the other side")
  }

  @grant_spare_extents(now)
  none
}

// Serves the sender with the fewest extents first. A grant leaves half of the spare extents for
// others.
fn Relay.grant_spare_extents(edit self, now: MonotonicTime) {
  claim @region.keeps_blocks_of(old @region) and @region.keeps_owners_of(old @region)

  while not @spare.is_empty()
      and @waiting.find_min_by(owner => @peers[owner].extent_count) is some(position) {
    owner = @waiting.remove(position)
    edit peer = @peers[owner]
    count = min(peer.wanted(), @spare.size.ceil_div(2))
    for extent in @spare.split_off(@spare.size - count) {
      @region.grant(extent, owner, now)
      peer.to_grant.push(extent)
    }

    peer.extent_count += count
    peer.granted_at = now
  }
}

// Senders only wait when no extent is spare. A recall may never be answered, so one that's still
// waiting after `idle_after` gets another.
fn Relay.recall_for_waiters(edit self, now: MonotonicTime) {
  @review_at = no_deadline
  for waiter in @waiting {
    if now >= @peers[waiter].review_at {
      chosen = recalls.choose(@region.extents, @peers, waiter, now - @timing.idle_after)
      for extent in chosen {
        edit peer = @peers[@region.recall(extent)]
        peer.extent_count -= 1
        peer.recall_count += 1
        peer.to_recall.push(extent)
      }

      pause = if chosen.is_empty() { @timing.resend_after } else { @timing.idle_after }
      @peers[waiter].review_at = now + pause
    }

    @review_at = min(@review_at, @peers[waiter].review_at)
  }
}

// Returns a block's bytes, in place in the region.
pub fn Relay.read(self, block: Block) -> [u8] {
  from self

  @region.read(block)
}

// Frees a block that this relay received. Its sender is told after `notice_delay`, along with any
// others that are freed by then.
pub fn Relay.free(edit self, take block: Block, now: MonotonicTime) {
  claim @region.keeps_owners_of(old @region) and not @region.has(block)

  // Every other block is still held, and reads the same. `receive` claims that blocks are apart.
  claim every other: Block {
    if (old @region).has(other) and other.is_apart_from(block) { @region.keeps(old @region, other) }
  }

  extent = @region.release(block, now) else return
  owner = @region.extents[extent].owner() else panic("an extent with a block in it has an owner")
  edit peer = @peers[owner]
  peer.to_report.push_back(extent)
  peer.report_at = min(peer.report_at, now + @timing.notice_delay)
}

// Replaces `packet` with one to transmit, and returns who it's for, or none if nothing is due. The
// senders take turns, so a caller that can only transmit a few packets needn't ask for them all.
pub fn Relay.next_packet(edit self, now: MonotonicTime, edit packet: List<u8>) -> SenderId? {
  claim @region.keeps_blocks_of(old @region) and @region.keeps_owners_of(old @region)

  if now >= @review_at { @recall_for_waiters(now) }
  for _ in 0..@peers.size {
    edit peer = @peers[@turn]
    @turn = if @turn + 1 < @peers.size { @turn + 1 } else { 0 }
    peer.queue_notices(edit @region, now, edit @parts)
    if peer.link.next_packet(now, edit packet) { return peer.link.sender }
  }

  none
}

// Returns who has an extent, or none if it's spare. A recalled one is its sender's until that
// confirms giving it up.
pub fn Relay.owner_of(self, extent: Size) -> SenderId? {
  require extent < @region.extents.size

  @peers[try @region.extents[extent].owner()].link.sender
}

spec fn Relay.has_seen(self, packet: Packet) -> Bool {
  @owners.get(packet.sender) is some(owner)
    and owner < @peers.size
    and not @peers[owner].link.is_new(packet)
}
