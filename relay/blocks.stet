// How a block is stored, read and freed.
part of relay

fn Relay.take_block(edit self, owner: Owner, packet: Packet, now: MonotonicTime) -> Block
    fails BadPacket {
  proved require @expects(owner, packet) and packet.kind == :block
  claim never panics except [numbers.run_out]
  claim @keeps_line_served(old self)
  claim if fails { identical(self, old self) }
  claim if succeeds {
    @has_accepted(old self, packet) and @peers[owner].link.has_absorbed(packet, now)
  }

  claim if succeeds { @region.has_bytes(result, packets.block_bytes(packet.body)) }
  claim if succeeds {
    result.sender == packet.sender
      and result.offset == packets.block_start(packet.body) * @region.layout.unit_size
      and (every other: Block { not (old @region).has(other) or other.is_apart_from(result) })
      and every at in result.offset..result.offset + result.size {
        @region.holds(at) and @region.owner_at(at) == owner
      }
  }

  claim @region.keeps_blocks_of(old @region) and @region.keeps_owners_of(old @region)
  claim @region.owes_no_more_than(old @region)
  claim every other: Block {
    not (old @region).has(other) or @region.keeps(old @region, other)
  }

  (first_unit, bytes) = packets.parse_block(packet.body)
  block = @region.store(owner, packet.sender, first_unit, bytes)
  @peers[owner].link.accept(packet, now)
  block
}

// Returns a block's bytes, in place in the region. It panics if another relay received the block.
pub fn Relay.read(self, block: Block) -> [u8] {
  from self
  claim @region.gave_out(block)

  @region.read(block)
}

// Frees a block, or panics if another relay received it. Whoever has its extent is told after
// `notice_delay`, along with any others that are freed by then.
pub fn Relay.free(edit self, take block: Block, now: MonotonicTime) {
  claim (old @region).gave_out(block) and not @region.has(block)
  claim @layout() == (old self).layout() and @keeps_ledgers_of(old self)

  // Only this block's units are added to what the next notices may free.
  claim every owner: Owner {
    every unit: Int {
      not @region.owes(owner, unit) or (old @region).owes(owner, unit) or block.has(unit)
    }
  }

  // Every other block is still held, and reads the same. `receive` claims that blocks are apart.
  claim every other: Block {
    if (old @region).has(other) and other.is_apart_from(block) { @region.keeps(old @region, other) }
  }

  @region.check_held(block)
  @release(block, now)
}

fn Relay.release(edit self, take block: Block, now: MonotonicTime) {
  proved require @region.can_release(block)
  claim never panics
  claim @keeps_line_served(old self)
  claim not @region.has(block) and @region.keeps_owners_of(old @region)
  claim every other: Block {
    if (old @region).has(other) and other.is_apart_from(block) { @region.keeps(old @region, other) }
  }

  claim @layout() == (old self).layout() and @keeps_ledgers_of(old self)
  claim every owner: Owner {
    every unit: Int {
      not @region.owes(owner, unit) or (old @region).owes(owner, unit) or block.has(unit)
    }
  }

  extent = block.extent()
  was_reported = @region.release(block, now)
  prove every owner: Owner {
    every unit: Int {
      not @region.owes(owner, unit) or (old @region).owes(owner, unit) or (old block).has(unit)
    }
  }

  match @region.extents[extent].tenure {
    :granted(owner) => if was_reported {
      edit peer = @peers[owner]
      peer.to_report.push_back(extent)
      peer.report_at = min(peer.report_at, now + @timing.notice_delay)
    }
    :unowned => {
      @spare.update(extent, @region.extents[extent].room())
      @offer(extent, now)
    }
    :granting(_) | :recalling(_) | :recalled(_) => {}  // Its next grant will name the units.
  }
}
