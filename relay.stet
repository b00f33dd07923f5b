// The side that owns the memory.
import ./layout { Layout }
import ./packets { Packet, SenderId }
import ./peer { Peer }
import ./ranges { Part }
import ./refusals { BadPacket }
import ./region { Block, Owner, Region }
import ./timing { Timing }

// It can't be copied, since two copies would grant the same extents.
pub unique type Relay {
  region: Region,
  timing: Timing,
  spare: List<Size>,  // The extents that nobody has. The last is granted first.
  peers: List<Peer> = [],
  owners: Map<SenderId, Owner> = Map(),
  waiting: List<Owner> = [],  // The senders that have asked for room, in the order they asked.
  turn: Size = 0,             // The peer that `next_packet` tries first.
  parts: List<Part> = [],     // Scratch space, so that steady traffic allocates nothing.
}

pub fn Relay.new(layout: Layout, timing: Timing = Timing {}) -> Relay {
  spare = List<Size>.filled_by(layout.extent_count, i => layout.extent_count - 1 - i)
  Relay { region: Region.new(layout), timing, spare }
}

// Starts to accept packets from a sender. Returns false if that id was admitted before.
pub fn Relay.admit(edit self, id: SenderId) -> ignorable Bool {
  if @owners.has(id) { return false }
  @owners[id] = Owner(@peers.size)
  @peers.push(Peer.new(id, @timing))
  true
}

// Takes a packet from any sender, and returns the block that it brings, if that's new. A packet
// that's refused changes nothing.
pub fn Relay.receive(edit self, bytes: [u8], now: MonotonicTime) -> Block? fails BadPacket {
  packet = packets.parse(bytes)
  owner = @owners.get(packet.sender) else fail :misaddressed
  @peers[owner].link.check(packet)
  block = if @peers[owner].link.is_new(packet) { @apply(owner, packet) } else { none }
  @peers[owner].link.accept(packet, now)
  block
}

fn Relay.apply(edit self, owner: Owner, packet: Packet) -> Block? fails BadPacket {
  match packet.kind {
    :block => {
      (first_unit, bytes) = packets.parse_block(packet.body)
      return @region.store(owner, packet.sender, first_unit, bytes)
    }
    :request => @waiting.push_unique(owner)
    else => fail :malformed
  }

  @grant_spare_extents()
  none
}

// Serves the sender with the fewest extents first. Each grant doubles what the sender has, so that
// it soon stops having to ask, but leaves half of the spare extents for others.
fn Relay.grant_spare_extents(edit self) {
  while not @spare.is_empty()
      and @waiting.find_min_by(owner => @peers[owner].extent_count) is some(position) {
    owner = @waiting.remove(position)
    edit peer = @peers[owner]
    count = min(max(peer.extent_count, 1), @spare.size.ceil_div(2))
    for extent in @spare.split_off(@spare.size - count) {
      @region.grant(extent, owner)
      peer.to_grant.push(Part.whole(extent))
    }

    peer.extent_count += count
  }
}

// Returns a block's bytes, in place in the region.
pub fn Relay.read(self, block: Block) -> [u8] {
  from self

  @region.read(block)
}

// Frees a block that this relay received. Its sender is told within `notice_delay`, along with any
// others that are freed by then.
pub fn Relay.free(edit self, take block: Block, now: MonotonicTime) {
  extent = @region.release(block) else return
  owner = @region.extents[extent].owner() else panic("an extent with a block in it has an owner")
  edit peer = @peers[owner]
  peer.to_report.push_back(extent)
  peer.report_at = min(peer.report_at, now + @timing.notice_delay)
}

// Replaces `packet` with one to transmit, and returns who it's for, or none if nothing is due. The
// senders take turns, so a caller that can only transmit a few packets needn't ask for them all.
pub fn Relay.next_packet(edit self, now: MonotonicTime, edit packet: List<u8>) -> SenderId? {
  for _ in 0..@peers.size {
    edit peer = @peers[@turn]
    @turn = if @turn + 1 < @peers.size { @turn + 1 } else { 0 }
    peer.queue_notices(edit @region, now, edit @parts)
    if peer.link.next_packet(now, edit packet) { return peer.link.sender }
  }

  none
}

// Returns who has an extent, or none if it's spare.
pub fn Relay.owner_of(self, extent: Size) -> SenderId? {
  require extent < @region.extents.size

  @peers[try @region.extents[extent].owner()].link.sender
}
