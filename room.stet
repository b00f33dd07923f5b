// A sender's account of the extents that it has been granted, and of the units it may use in them.
import ./first_fit { FirstFit }
import ./layout { ExtentCount, UnitCount, units_per_extent }
import ./masks
import ./ranges { Part }

// A recall can overtake its grant, so an extent may be recalled before it's granted.
type Share {
  is_granted: Bool = false,
  is_recalled: Bool = false,

  // It's been given up, but the notice that says so is waiting for room on the link. An honest
  // relay can't grant or recall it again until then, and a forged one would queue it twice.
  is_leaving: Bool = false,
  free: u64 = 0,
}

// The index and the two counts leave out the extents that have been recalled.
pub type Room {
  shares: List<Share>,
  index: FirstFit,
  granted_units: Size = 0,
  pub readonly free_units: Size = 0,
}

pub fn Room.new(extent_count: ExtentCount) -> Room {
  Room { shares: List.filled(extent_count, Share {}), index: FirstFit.new(extent_count) }
}

// Whether more than three quarters of the units are in use.
pub fn Room.is_low(self) -> Bool { @free_units * 4 < @granted_units }

// Takes the lowest `count` adjacent units that are free in one extent, and returns the first one.
// Taking the lowest keeps blocks next to each other, so that their ranges merge when they're
// freed, and lets the extents that aren't needed fall idle.
pub fn Room.carve(edit self, count: UnitCount) -> Size? {
  // It takes only units that were free, and they're the only ones that stop being free.
  claim if result is some(first) {
    (every unit in first..first + count { (old self).is_free(unit) and not @is_free(unit) })
      and every unit: Int {
        first <= unit < first + count or @is_free(unit) == (old self).is_free(unit)
      }
  } else {
    identical(self, old self)
  }

  extent = try @index.find(count)
  edit share = @shares[extent]
  first = masks.find_run(share.free, count) else panic("the index has each extent's longest run")
  share.free &= ~masks.run(first, count)
  @index.set(extent, masks.longest_run(share.free))
  @free_units -= count
  extent * units_per_extent + first
}

pub fn Room.can_grant(self, part: Part) -> Bool {
  share = @shares[part.extent]
  part.units == masks.whole_extent and not share.is_granted and not share.is_leaving
}

pub fn Room.grant(edit self, part: Part, edit given_up: List<Size>) {
  require @can_grant(part)

  edit share = @shares[part.extent]
  share.is_granted = true
  if not share.is_recalled { @granted_units += units_per_extent }
  @restore(part, edit given_up)
}

// Whether these are all units that were carved out, and haven't come back.
pub fn Room.can_restore(self, part: Part) -> Bool {
  share = @shares[part.extent]
  share.is_granted and share.free & part.units == 0
}

pub fn Room.restore(edit self, part: Part, edit given_up: List<Size>) {
  require @can_restore(part)
  claim every unit: Int {
    if @is_free(unit) { (old self).is_free(unit) or part.has(unit) }
  }

  claim given_up == old given_up
    or (given_up == old given_up + [part.extent]
      and old @shares[part.extent].free | part.units == masks.whole_extent
      and @shares[part.extent].free == 0)

  edit share = @shares[part.extent]
  share.free |= part.units
  if share.is_recalled {
    give_up_if_empty(edit share, part.extent, edit given_up)
  } else {
    @index.set(part.extent, masks.longest_run(share.free))
    @free_units += part.units.count_ones()
  }
}

pub fn Room.can_recall(self, part: Part) -> Bool {
  share = @shares[part.extent]
  part.units == masks.whole_extent and not share.is_recalled and not share.is_leaving
}

// Stops using an extent. It's added to `given_up` by whichever call brings back its last unit.
pub fn Room.recall(edit self, part: Part, edit given_up: List<Size>) {
  require @can_recall(part)
  claim every unit: Int {
    if @is_free(unit) { (old self).is_free(unit) }
  }

  claim given_up == old given_up
    or (given_up == old given_up + [part.extent]
      and old @shares[part.extent].free == masks.whole_extent
      and @shares[part.extent].free == 0)

  edit share = @shares[part.extent]
  share.is_recalled = true
  if not share.is_granted { return }
  @index.set(part.extent, 0)
  @granted_units -= units_per_extent
  @free_units -= share.free.count_ones()
  give_up_if_empty(edit share, part.extent, edit given_up)
}

// Until every unit is back, a block may be on its way to the extent, or held in it.
fn give_up_if_empty(edit share: Share, extent: Size, edit given_up: List<Size>) {
  if share.free == masks.whole_extent {
    share = Share { is_leaving: true }
    given_up.push(extent)
  }
}

// Records that a notice now gives an extent up, so that it may be granted again.
pub fn Room.announce_given_up(edit self, extent: Size) {
  claim every unit: Int { @is_free(unit) == (old self).is_free(unit) }

  @shares[extent].is_leaving = false
}

// Whether one of the region's units has been given to this sender, and not used since.
pub spec fn Room.is_free(self, unit: Int) -> Bool {
  extent = unit / units_per_extent
  0 <= extent < @shares.size and has_bit(@shares[extent].free, unit % units_per_extent)
}
