// A sender's account of the extents that it has been granted, and of the units it may use in them.
import ./first_fit { FirstFit }
import ./layout { ExtentCount, UnitCount, units_per_extent }
import ./masks
import ./ranges { Part }

type Share { is_granted: Bool = false, free: u64 = 0 }

pub type Room {
  shares: List<Share>,
  index: FirstFit,
  granted_units: Size = 0,
  pub readonly free_units: Size = 0,
}

pub fn Room.new(extent_count: ExtentCount) -> Room {
  Room { shares: List.filled(extent_count, Share {}), index: FirstFit.new(extent_count) }
}

// Whether more than three quarters of the units are in use.
pub fn Room.is_low(self) -> Bool { @free_units * 4 < @granted_units }

// Takes the lowest `count` adjacent units that are free in one extent, and returns the first one.
// Taking the lowest keeps blocks next to each other, so that their ranges merge when they're
// freed, and lets the extents that aren't needed fall idle.
pub fn Room.carve(edit self, count: UnitCount) -> Size? {
  extent = try @index.find(count)
  edit share = @shares[extent]
  first = masks.find_run(share.free, count) else panic("the index has each extent's longest run")
  share.free &= ~masks.run(first, count)
  @index.set(extent, masks.longest_run(share.free))
  @free_units -= count
  extent * units_per_extent + first
}

pub fn Room.can_grant(self, part: Part) -> Bool {
  part.units == masks.whole_extent and not @shares[part.extent].is_granted
}

pub fn Room.grant(edit self, part: Part) {
  require @can_grant(part)

  @shares[part.extent].is_granted = true
  @granted_units += units_per_extent
  @restore(part)
}

// Whether these are all units that were carved out, and haven't come back.
pub fn Room.can_restore(self, part: Part) -> Bool {
  share = @shares[part.extent]
  share.is_granted and share.free & part.units == 0
}

pub fn Room.restore(edit self, part: Part) {
  require @can_restore(part)

  edit share = @shares[part.extent]
  share.free |= part.units
  @index.set(part.extent, masks.longest_run(share.free))
  @free_units += part.units.count_ones()
}
