// The relay's bytes, and its account of who may write where. It trusts nothing that a sender says.
//
// A unit goes round three states: a sender's to use, held by the relay, and free but not yet
// reported to a sender.
import ./layout { Layout, units_per_extent }
import ./masks
import ./packets { Packet, SenderId }
import ./ranges { Part }
import ./refusals { BadPacket }
import ./spares { Spares }

// A sender's position in the relay's list of them.
pub type Owner = u32

// An `unowned` extent is either spare or set aside, which only the relay tells apart.
//
// An extent is `granting` or `recalling` while that notice waits for room on the link. It can't be
// given up yet, or a forger could have it granted again with the old notices still waiting.
pub type Tenure = unowned | granting(Owner) | granted(Owner) | recalling(Owner) | recalled(Owner)

pub data Extent {
  tenure: Tenure = :unowned,
  held: u64 = 0,
  unreported: u64 = masks.whole_extent,
  used_at: MonotonicTime = MonotonicTime.distant_past(),  // Its grant, or its latest free.
}

pub fn Extent.owner(self) -> Owner? {
  match @tenure {
    :unowned => none
    :granting(owner) | :granted(owner) | :recalling(owner) | :recalled(owner) => owner
  }
}

// The most adjacent units that hold no block.
pub fn Extent.room(self) -> Int {
  claim if @held == 0 { result == units_per_extent }

  masks.longest_run(~@held)
}

// The units that are its owner's to use, counting those in a packet that's on its way.
fn Extent.lent(self) -> u64 { ~(@held | @unreported) }

// A block that the relay holds. It can't be copied, so it can't be freed twice or read once it's
// freed. If it's dropped without being freed, its bytes stay held.
pub unique type Block {
  pub readonly sender: SenderId,
  pub readonly offset: Size,
  pub readonly size: Size,
  part: Part,
  region_id: u64,
}
  claim @part.units != 0

internal fn Block.extent(self) -> Size { @part.extent }

pub spec fn Block.has(self, unit: Int) -> Bool { @part.has(unit) }

// Whether two blocks have no unit in common.
pub spec fn Block.is_apart_from(self, other: Block) -> Bool {
  @part.extent != other.part.extent or @part.units & other.part.units == 0
}

pub type Region {
  id: u64,  // It's random, and tells this region's blocks from any other's.
  pub readonly layout: Layout,
  pub readonly extents: List<Extent>,
  bytes: List<u8>,
}
  claim @extents.size == @layout.extent_count and @bytes.size == @layout.region_size()
  claim every extent in @extents {
    if extent.tenure is :unowned | :granting(_) { extent.unreported == ~extent.held }
  }
  claim every extent in @extents { extent.held & extent.unreported == 0 }

pub fn Region.new(layout: Layout) -> Region {
  Region {
    id: Random.bytes(8).load_le64(0),
    layout,
    extents: List.filled(layout.extent_count, Extent {}),
    bytes: List.filled(layout.region_size(), u8(0)),
  }
}

pub fn Region.grant(edit self, extent: Size, owner: Owner, now: MonotonicTime) {
  require @extents[extent].tenure is :unowned
  claim @keeps_blocks_of(old self) and @keeps_owners_of(old self)

  @extents[extent].tenure = :granting(owner)
  @extents[extent].used_at = now
}

// Starts to recall an extent. It still accepts its owner's blocks, since some may be on their way,
// but what's freed there is kept for its next owner.
pub fn Region.recall(edit self, extent: Size) {
  proved require @tenure(extent) is some(:granted(_))
  claim never panics
  claim @keeps_blocks_of(old self) and @keeps_owners_of(old self)

  :granted(owner) = @extents[extent].tenure else panic("only a granted extent is recalled")
  @extents[extent].tenure = :recalling(owner)
}

// Whether an extent has been recalled from an owner that has yet to give it up.
pub fn Region.awaits(self, extent: Size, owner: Owner) -> Bool {
  @extents.get(extent)?.tenure is some(:recalling(other) | :recalled(other)) and other == owner
}

// Records that these extents' recall is in a notice, so that their owner may give them up.
pub fn Region.announce_recalls(edit self, parts: [Part]) {
  proved require ranges.ascend(parts),
    every part in parts { @tenure(part.extent) is some(:recalling(_)) }
  claim never panics
  claim @keeps_counts_of(old self)
  claim @keeps_blocks_of(old self) and @keeps_owners_of(old self)
  claim every index, before in old @extents {
    if ranges.touches(parts, index) {
      before.tenure is :recalling(owner)
        and @extents[index] == Extent { ..before, tenure: :recalled(owner) }
    } else {
      @extents[index] == before
    }
  }

  for part in parts {
    :recalling(owner) = @extents[part.extent].tenure else panic("a recall is announced once")
    @extents[part.extent].tenure = :recalled(owner)
  }
}

// Takes extents back, now that their owner has confirmed giving them up. The parts have to be all
// the units that were its to use, or else whole extents that are full, so no block can be on its
// way.
pub fn Region.reclaim(edit self, owner: Owner, parts: [Part], are_full: Bool) fails BadPacket {
  proved require ranges.ascend(parts), every part in parts { part.extent < @extents.size }
  claim never panics
  claim if succeeds {
    every other: Owner {
      @granted_count(other) == (old self).granted_count(other)
        and @recalled_count(other)
          == (old self).recalled_count(other) - if other == owner { parts.size } else { 0 }
    }
  }

  claim @keeps_blocks_of(old self)
  claim if fails { identical(self, old self) }
  claim if succeeds {
    (every part in parts {
      (old @extents[part.extent]).lent() == if are_full { 0 } else { part.units }
    })
      and every index, before in old @extents {
        if ranges.touches(parts, index) {
          before.tenure == :recalled(owner)
            and @extents[index] == Extent { ..before, tenure: :unowned, unreported: ~before.held }
        } else {
          @extents[index] == before
        }
      }
  }

  for part in parts {
    extent = @extents[part.extent]
    if are_full and part.units != masks.whole_extent { fail :malformed }
    if extent.owner() != owner { fail :not_granted }
    if extent.tenure is not :recalled(_) { fail :not_recalled }
    if extent.lent() != if are_full { 0 } else { part.units } { fail :not_returned }
  }

  for done, part in parts {
    invariant every index, before in old @extents {
      @extents[index]
        == if ranges.touches(parts[..done], index) {
          Extent { ..before, tenure: :unowned, unreported: ~before.held }
        } else {
          before
        }
    }

    invariant every other: Owner {
      @granted_count(other) == (old self).granted_count(other)
        and @recalled_count(other)
          == (old self).recalled_count(other) - if other == owner { done } else { 0 }
    }

    @extents[part.extent].tenure = :unowned
    @extents[part.extent].unreported = ~@extents[part.extent].held
  }
}

// Takes back all of an owner's extents, whatever was its to use there, and adds them to the spare
// ones.
pub fn Region.vacate(edit self, owner: Owner, edit spare: Spares) {
  proved require @has_rooms_in(spare)
  claim never panics
  claim @has_vacated(old self, owner, 0) and @has_none_for(owner) and @has_rooms_in(spare)
  claim @granted_count(owner) == 0 and @recalled_count(owner) == 0
  claim every extent: Size {
    is_added = (old @extents).get(extent) is some(before) and before.owner() == owner
    spare.has(extent) == ((old spare).has(extent) or is_added)
  }

  for index in reverse 0..@extents.size {
    invariant @has_vacated(old self, owner, index) and @has_rooms_in(spare)
    invariant every extent: Size {
      is_added =
        extent >= index and (old @extents).get(extent) is some(before) and before.owner() == owner
      spare.has(extent) == ((old spare).has(extent) or is_added)
    }

    if @extents[index].owner() != owner { continue }
    @extents[index].tenure = :unowned
    @extents[index].unreported = ~@extents[index].held
    spare.add(index, @extents[index].room())
  }
}

// Copies a block to the place that its sender chose, if that place is the sender's to use.
pub fn Region.store(
  edit self,
  owner: Owner,
  sender: SenderId,
  first_unit: Size,
  bytes: [u8],
) -> Block fails BadPacket {
  claim @keeps_blocks_of(old self) and @keeps_owners_of(old self)
  claim if fails { identical(self, old self) }
  claim if succeeds {
    @has_bytes(result, bytes) and every at in result.offset..result.offset + result.size {
      @holds(at) and @owner_at(at) == owner
    }
  }

  claim if succeeds {
    @has(result) and every other: Block { not (old self).has(other) or other.is_apart_from(result) }
  }

  // It takes up just the units that the sender carved out for it.
  claim if succeeds {
    every unit: Int {
      is_taken = first_unit <= unit < first_unit + max(bytes.size.ceil_div(@layout.unit_size), 1)
      Int(@lends(owner, unit)) == Int((old self).lends(owner, unit)) - Int(is_taken)
    }
  }

  claim never panics
  claim @keeps_counts_of(old self)
  claim @differs_only_for(old self, owner) and every index, before in old @extents {
    @extents[index] == Extent { ..before, held: @extents[index].held }
  }

  count = @layout.units_for(bytes.size) else fail :malformed
  index = first_unit / units_per_extent
  first = first_unit % units_per_extent
  if index >= @extents.size or first + count > units_per_extent { fail :malformed }

  edit extent = @extents[index]
  units = masks.run(first, count)
  if extent.owner() != owner { fail :not_granted }
  if units & (extent.held | extent.unreported) != 0 { fail :not_returned }

  extent.held |= units
  offset = first_unit * @layout.unit_size
  proof bytes_are_in_units(first_unit, count, bytes.size, @layout.unit_size)
  @bytes[offset..offset + bytes.size].copy_from(bytes)
  Block { sender, offset, size: bytes.size, part: Part { extent: index, units }, region_id: @id }
}

pub fn Region.read(self, block: Block) -> [u8] {
  from self
  claim @gave_out(block)

  @check_origin(block)
  @bytes[block.offset..block.offset + block.size]
}

fn Region.check_origin(self, block: Block) {
  if block.region_id != @id {
    panic("a block is read or freed at a relay that didn't receive it")
  }
}

// Panics unless the block is this region's to release.
pub fn Region.check_held(self, block: Block) {
  claim @can_release(block)

  @check_origin(block)
  Part { extent, units } = block.part
  if @extents[extent].held & units != units { panic("a block's units are held until it's freed") }
}

// Frees a block. Returns whether its extent had nothing to report until now.
pub fn Region.release(edit self, take block: Block, now: MonotonicTime) -> Bool {
  proved require @can_release(block)
  claim @keeps_owners_of(old self) and not @has(block)
  claim every other: Block {
    if (old self).has(other) and other.is_apart_from(block) { @keeps(old self, other) }
  }

  Part { extent: index, units } = block.part
  edit extent = @extents[index]
  was_reported = extent.unreported == 0
  extent.held &= ~units
  extent.unreported |= units
  extent.used_at = now
  was_reported
}

// Returns an extent's unreported units for a grant or a notice of freeing, which lets its sender
// use them.
pub fn Region.report(edit self, extent: Size) -> Part {
  proved require @tenure(extent) is some(tenure) and tenure != :unowned
  claim @keeps_blocks_of(old self) and @keeps_owners_of(old self)
  claim result.extent == extent and result.units & @extents[extent].held == 0

  if @extents[extent].tenure is :granting(owner) { @extents[extent].tenure = :granted(owner) }
  Part { extent, units: replace(edit @extents[extent].unreported, 0) }
}

// The rest of this file is only for proofs.

// Whether the byte at an offset is in a block that hasn't been freed.
pub spec fn Region.holds(self, at: Int) -> Bool {
  unit = at / @layout.unit_size
  index = unit / units_per_extent
  0 <= index < @extents.size and has_bit(@extents[index].held, unit % units_per_extent)
}

// Whether the relay counts a unit as a sender's to use.
pub spec fn Region.lends(self, owner: Owner, unit: Int) -> Bool {
  @extents.get(unit / units_per_extent) is some(extent)
    and unit >= 0
    and extent.owner() == owner
    and not has_bit(extent.held, unit % units_per_extent)
    and not has_bit(extent.unreported, unit % units_per_extent)
}

// Whether a unit's block has been freed, and no notice has yet said so to its sender.
pub spec fn Region.owes(self, owner: Owner, unit: Int) -> Bool {
  @extents.get(unit / units_per_extent) is some(extent)
    and extent.tenure == :granted(owner)
    and has_bit(extent.unreported, unit % units_per_extent)
}

// Whether a confirmation names an extent, and hands back all that was its owner's to use there.
pub spec fn Region.is_given_up_by(self, packet: Packet, owner: Owner, extent: Int) -> Bool {
  first = extent * units_per_extent
  (any unit in first..first + units_per_extent { ranges.names(packet.body, unit) })
    and every unit in first..first + units_per_extent {
      @lends(owner, unit) == (packet.kind == :given_up and ranges.names(packet.body, unit))
    }
}

// Whether each of these extents has just the room that's on record for it.
pub spec fn Region.has_rooms_in(self, spare: Spares) -> Bool {
  spare.extent_count() == @extents.size and every index, extent in @extents {
    not spare.has(index) or spare.room_in(index) == extent.room()
  }
}

pub spec fn Region.granted_count(self, owner: Owner) -> Int {
  @extents.count(extent => extent.tenure == :granting(owner) or extent.tenure == :granted(owner))
}

pub spec fn Region.recalled_count(self, owner: Owner) -> Int {
  @extents.count(extent => extent.tenure == :recalling(owner) or extent.tenure == :recalled(owner))
}

// Whether every sender has as many extents as before, and as many of those are being recalled.
pub spec fn Region.keeps_counts_of(self, before: Region) -> Bool {
  every owner: Owner {
    @granted_count(owner) == before.granted_count(owner)
      and @recalled_count(owner) == before.recalled_count(owner)
  }
}

pub spec fn Region.owes_no_more_than(self, before: Region) -> Bool {
  every owner: Owner {
    every unit: Int { not @owes(owner, unit) or before.owes(owner, unit) }
  }
}

// Whether it differs only in that extents have been granted, or are being recalled.
pub spec fn Region.has_same_units_as(self, before: Region) -> Bool {
  @id == before.id
    and @layout == before.layout
    and @bytes == before.bytes
    and @keeps_owners_of(before)
    and every index, extent in before.extents {
      @extents[index].held == extent.held
        and @extents[index].unreported == extent.unreported
        and (@extents[index].tenure is not :granted(_) or @extents[index].tenure == extent.tenure)
    }
}

// Whether it differs only in that unowned extents have been granted.
pub spec fn Region.has_only_granted_since(self, before: Region) -> Bool {
  @has_same_units_as(before) and every index, extent in before.extents {
    @extents[index].tenure == extent.tenure
      or (extent.tenure is :unowned and @extents[index].tenure is :granting(_))
  }
}

// Whether it differs only in that some of an owner's extents are being recalled.
pub spec fn Region.has_only_recalled_from(self, before: Region, owner: Owner) -> Bool {
  @has_same_units_as(before)
    and (every index, extent in before.extents {
      @extents[index] == extent
        or (extent.tenure == :granted(owner) and @extents[index].tenure == :recalling(owner))
    })
    and every other: Owner {
      other == owner
        or (@granted_count(other) == before.granted_count(other)
          and @recalled_count(other) == before.recalled_count(other))
    }
}

pub spec fn Region.tenure(self, extent: Int) -> Tenure? { @extents.get(extent)?.tenure }

// Whether the parts are all that was unreported in some of an owner's extents, and now isn't.
pub spec fn Region.has_reported(self, before: Region, owner: Owner, parts: [Part]) -> Bool {
  @keeps_blocks_of(before)
    and @keeps_counts_of(before)
    and (every part in parts {
      before.extents.get(part.extent) is some(extent)
        and extent.owner() == owner
        and extent.unreported == part.units
    })
    and every index, extent in before.extents {
      tenure: Tenure = if extent.tenure is :granting(_) { :granted(owner) } else { extent.tenure }
      @extents[index]
        == if ranges.touches(parts, index) {
          Extent { ..extent, tenure, unreported: 0 }
        } else {
          extent
        }
    }
}

// Whether it differs only in that an owner's extents, from `first` on, have become unowned.
pub spec fn Region.has_vacated(self, before: Region, owner: Owner, first: Int) -> Bool {
  identical(self, Region { ..before, extents: @extents })
    and @extents.size == before.extents.size
    and (every index, extent in before.extents {
      @extents[index]
        == if index >= first and extent.owner() == owner {
          Extent { ..extent, tenure: :unowned, unreported: ~extent.held }
        } else {
          extent
        }
    })
    and every other: Owner {
      other == owner
        or (@granted_count(other) == before.granted_count(other)
          and @recalled_count(other) == before.recalled_count(other))
    }
}

pub spec fn Region.has_none_for(self, owner: Owner) -> Bool {
  every extent in @extents { extent.owner() != owner }
}

// Whether nothing has changed in the extents that aren't this owner's.
pub spec fn Region.differs_only_for(self, before: Region, owner: Owner) -> Bool {
  @extents.size == before.extents.size and every index, extent in before.extents {
    @extents[index].owner() == extent.owner()
      and (extent.owner() == owner or @extents[index] == extent)
  }
}

pub spec fn Region.gave_out(self, block: Block) -> Bool { block.region_id == @id }

pub spec fn Region.can_release(self, block: Block) -> Bool {
  Part { extent, units } = block.part
  @gave_out(block) and extent < @extents.size and @extents[extent].held & units == units
}

// Whether a block is held, along with every unit that its bytes are in.
pub spec fn Region.has(self, block: Block) -> Bool {
  @can_release(block)
    and block.offset + block.size <= @bytes.size
    and every at in block.offset..block.offset + block.size {
      block.part.has(at / @layout.unit_size)
    }
}

pub spec fn Region.has_bytes(self, block: Block, bytes: [u8]) -> Bool {
  @has(block) and @read(block) == bytes
}

// Whether a block that was held before still is, and reads the same.
pub spec fn Region.keeps(self, before: Region, block: Block) -> Bool {
  before.has(block) and @has(block) and @read(block) == before.read(block)
}

// Who has the extent that a byte is in.
pub spec fn Region.owner_at(self, at: Int) -> Owner? {
  index = at / @layout.unit_size / units_per_extent
  if 0 <= index < @extents.size { @extents[index].owner() } else { none }
}

// Whether every byte that was held before is still held, and has the same value.
pub spec fn Region.keeps_blocks_of(self, before: Region) -> Bool {
  @id == before.id
    and @layout == before.layout
    and (every index, extent in before.extents {
      @extents[index].held & extent.held == extent.held
    })
    and every at in 0..@bytes.size {
      if before.holds(at) { @holds(at) and @bytes[at] == before.bytes[at] }
    }
}

// Whether every extent that had an owner still has the same one.
pub spec fn Region.keeps_owners_of(self, before: Region) -> Bool {
  @extents.size == before.extents.size and every index, extent in before.extents {
    extent.tenure is :unowned or @extents[index].owner() == extent.owner()
  }
}

proof fn bytes_are_in_units(first: Int, count: Int, size: Int, unit_size: Int) {
  require first >= 0, unit_size >= 1, size <= count * unit_size
  claim every at in first * unit_size..first * unit_size + size {
    first <= at / unit_size < first + count
  }
}
