// A sender's account of the extents that it has been granted, and of the units it may use in them.
import ./first_fit { FirstFit }
import ./layout { ExtentCount, UnitCount, units_per_extent }
import ./masks
import ./packets { Kind }
import ./ranges { Part }
import ./refusals { BadPacket }

// Other notices can overtake a grant, so an extent may be recalled or have free units before it's
// granted.
type Share { is_granted: Bool = false, is_recalled: Bool = false, free: u64 = 0 }

spec fn Share.is_in_use(self) -> Bool { @is_granted and not @is_recalled }

// The index and the two counts leave out the extents that have been recalled.
pub type Room {
  shares: List<Share>,
  index: FirstFit,
  granted_units: Size = 0,
  pub readonly free_units: Size = 0,
  pub readonly recalled: List<Size> = [],  // No notice has yet given these extents up.
}
  claim every extent: Size {
    @recalled.count_of(extent) == Int(extent < @shares.size and @shares[extent].is_recalled)
  }
  claim @granted_units == units_per_extent * @shares.count(share => share.is_in_use())
  claim @free_units
    == @shares.sum(share => if share.is_recalled { 0 } else { share.free.count_ones() })
  claim 1 <= @shares.size <= 1 << 24 and @shares.size <= @index.leaf_count()

  // The index never offers a run that isn't there, or one in an extent that's been recalled.
  claim every extent: Size {
    @index.run_at(extent) == 0
      or (@shares.get(extent) is some(share)
        and not share.is_recalled
        and any first in 0..64 { masks.has_run(share.free, first, @index.run_at(extent)) })
  }

pub fn Room.new(extent_count: ExtentCount) -> Room {
  claim result.extent_count() == extent_count
  claim every unit: Int { not result.has(unit) }

  Room { shares: List.filled(extent_count, Share {}), index: FirstFit.new(extent_count) }
}

// Whether more than three quarters of the units are in use.
pub fn Room.is_low(self) -> Bool { @free_units * 4 < @granted_units }

pub fn Room.has_empty_extent(self) -> Bool { @index.find(units_per_extent) is not none }

// Takes the lowest `count` adjacent units that are free in one extent, and returns the first one.
// Taking the lowest keeps blocks next to each other, so that their ranges merge when they're
// freed, and lets the extents that aren't needed fall idle.
pub fn Room.carve(edit self, count: UnitCount) -> Size? {
  claim never panics

  // It takes only units that were free, and they're the only ones that stop being free.
  claim if result is some(first) {
    (every unit in first..first + count { (old self).is_free(unit) and not @is_free(unit) })
      and every unit: Int {
        first <= unit < first + count or @is_free(unit) == (old self).is_free(unit)
      }
  } else {
    identical(self, old self)
  }

  claim @extent_count() == (old self).extent_count()
  claim every unit: Int {
    (@has(unit) and not @is_free(unit)) == ((old self).has(unit) and not (old self).is_free(unit))
  }

  extent = try @index.find(count)
  edit share = @shares[extent]
  first = masks.find_run(share.free, count) else panic("the index has each extent's longest run")
  proof masks.taking_out(share.free, masks.run(first, count))
  share.free &= ~masks.run(first, count)
  @index.set(extent, masks.longest_run(share.free))
  @free_units -= count
  extent * units_per_extent + first
}

// Acts on a notice from the relay, unless any part of it can't be true. It's early if it has
// overtaken another notice.
pub fn Room.apply(edit self, kind: Kind, parts: [Part], is_early: Bool) fails BadPacket {
  proved require kind is :granted | :freed | :recalled, ranges.ascend(parts)
  proved require every part in parts { part.extent < @extent_count() }
  claim never panics
  claim if fails { identical(self, old self) }
  claim if succeeds { @has_applied(old self, kind, parts) }

  if not parts.all(part => @can_apply(kind, part, is_early)) { fail :contradictory }
  for done, part in parts {
    invariant @has_applied(old self, kind, parts[..done])
    invariant every later in parts[done..] { @shares[later.extent] == old @shares[later.extent] }

    match kind {
      :granted => @grant(part)
      :freed => @restore(part)
      else => @recall(part)
    }
  }
}

fn Room.can_apply(self, kind: Kind, part: Part, is_early: Bool) -> Bool {
  match kind {
    :granted => @can_grant(part)
    :freed => @can_restore(part) and (is_early or @shares[part.extent].is_granted)
    else => @can_recall(part)
  }
}

fn Room.can_grant(self, part: Part) -> Bool {
  not @shares[part.extent].is_granted and @can_restore(part)
}

fn Room.grant(edit self, part: Part) {
  require part.extent < @shares.size, @can_grant(part)
  claim never panics
  claim @has_applied(old self, :granted, [part]) and @differs_only_at(old self, part.extent)

  edit share = @shares[part.extent]
  share.is_granted = true
  if not share.is_recalled { @granted_units += units_per_extent }
  @restore(part)
}

// Whether it has none of these units already.
fn Room.can_restore(self, part: Part) -> Bool { @shares[part.extent].free & part.units == 0 }

fn Room.restore(edit self, part: Part) {
  require part.extent < @shares.size, @can_restore(part)
  claim never panics
  claim @has_applied(old self, :freed, [part]) and @differs_only_at(old self, part.extent)

  edit share = @shares[part.extent]
  share.free |= part.units
  if not share.is_recalled {
    @index.set(part.extent, masks.longest_run(share.free))
    @free_units += part.units.count_ones()
  }
}

fn Room.can_recall(self, part: Part) -> Bool {
  part.units == masks.whole_extent and not @shares[part.extent].is_recalled
}

// Stops using an extent.
fn Room.recall(edit self, part: Part) {
  require part.extent < @shares.size, @can_recall(part)
  claim never panics
  claim @has_applied(old self, :recalled, [part]) and @differs_only_at(old self, part.extent)

  edit share = @shares[part.extent]
  share.is_recalled = true
  @recalled.push(part.extent)
  @index.set(part.extent, 0)
  if share.is_granted { @granted_units -= units_per_extent }
  @free_units -= share.free.count_ones()
}

// The units that it has left in an extent, or none if the extent's grant hasn't arrived.
pub fn Room.left_in(self, extent: Size) -> u64? {
  share = try @shares.get(extent)
  if share.is_granted { share.free } else { none }
}

// Forgets these recalled extents, now that a notice gives them up. They may be granted again.
pub fn Room.give_up(edit self, parts: [Part]) {
  proved require every part in parts { @recalled.has(part.extent) }
  claim never panics
  claim @extent_count() == (old self).extent_count() and @free_units == old @free_units
  claim @has_empty_extent() == (old self).has_empty_extent()
  claim every unit: Int { @is_free(unit) == (old self).is_free(unit) }
  claim every unit: Int {
    @has(unit) == ((old self).has(unit) and not ranges.touches(parts, unit / units_per_extent))
  }

  for done, part in parts {
    invariant @shares.size == old @shares.size and every index, before in old @shares {
      @shares[index] == if ranges.touches(parts[..done], index) { Share {} } else { before }
    }

    invariant @shares.count(share => share.is_in_use())
      == (old @shares).count(share => share.is_in_use())
    invariant @free_units
      == @shares.sum(share => if share.is_recalled { 0 } else { share.free.count_ones() })

    prove old @shares[part.extent].is_recalled
    @shares[part.extent] = Share {}
  }

  @recalled.retain(extent => @shares[extent].is_recalled)
}

// The rest of this file is only for proofs.

pub spec fn Room.extent_count(self) -> Int { @shares.size }

// Whether the sender has a unit: it was handed over, and no packet has yet handed it back.
pub spec fn Room.has(self, unit: Int) -> Bool {
  extent = unit / units_per_extent
  0 <= extent < @shares.size and has_bit(@shares[extent].free, unit % units_per_extent)
}

// Whether the sender has a unit, and may use it.
pub spec fn Room.is_free(self, unit: Int) -> Bool {
  @has(unit) and not @shares[unit / units_per_extent].is_recalled
}

// Whether it has gained just the units that a notice hands over, none of which it had before.
pub spec fn Room.has_applied(self, before: Room, kind: Kind, parts: [Part]) -> Bool {
  @shares.size == before.shares.size and every unit: Int {
    is_gained = kind != :recalled and ranges.covers(parts, unit)
    Int(@has(unit)) == Int(before.has(unit)) + Int(is_gained)
      and (not @is_free(unit) or before.is_free(unit) or is_gained)
  }
}

spec fn Room.differs_only_at(self, before: Room, extent: Size) -> Bool {
  every index, share in before.shares { index == extent or @shares.get(index) == share }
}
