// A sender's account of the extents that it has been granted, and of the units it may use in them.
import ./first_fit { FirstFit }
import ./layout { ExtentCount, UnitCount, units_per_extent }
import ./masks
import ./packets { Kind }
import ./ranges { Part }
import ./refusals { BadPacket }

// Other notices can overtake a grant, so an extent may be recalled or have free units before it's
// granted.
type Share {
  is_granted: Bool = false,
  is_recalled: Bool = false,

  // It's been given up, but the notice that says so is waiting for room on the link. An honest
  // relay can't grant or recall it again until then, and a forged one would queue it twice.
  is_leaving: Bool = false,
  free: u64 = 0,
}

spec fn Share.is_in_use(self) -> Bool { @is_granted and not @is_recalled }

// The index and the two counts leave out the extents that have been recalled.
pub type Room {
  shares: List<Share>,
  index: FirstFit,
  granted_units: Size = 0,
  pub readonly free_units: Size = 0,
}
  claim every share in @shares { not share.is_leaving or not share.is_granted }
  claim @granted_units == units_per_extent * @shares.count(share => share.is_in_use())
  claim @free_units
    == @shares.sum(share => if share.is_recalled { 0 } else { share.free.count_ones() })
  claim 1 <= @shares.size <= 1 << 24 and @shares.size <= @index.leaf_count()

  // The index never offers a run that isn't there, or one in an extent that's been recalled.
  claim every extent: Size {
    @index.run_at(extent) == 0
      or (@shares.get(extent) is some(share)
        and not share.is_recalled
        and any first in 0..64 { masks.has_run(share.free, first, @index.run_at(extent)) })
  }

pub fn Room.new(extent_count: ExtentCount) -> Room {
  claim result.extent_count() == extent_count
  claim every unit: Int { not result.has(unit) }
  claim result.is_losing([])

  Room { shares: List.filled(extent_count, Share {}), index: FirstFit.new(extent_count) }
}

// Whether more than three quarters of the units are in use.
pub fn Room.is_low(self) -> Bool { @free_units * 4 < @granted_units }

pub fn Room.has_empty_extent(self) -> Bool { @index.find(units_per_extent) is not none }

// Takes the lowest `count` adjacent units that are free in one extent, and returns the first one.
// Taking the lowest keeps blocks next to each other, so that their ranges merge when they're
// freed, and lets the extents that aren't needed fall idle.
pub fn Room.carve(edit self, count: UnitCount) -> Size? {
  claim never panics

  // It takes only units that were free, and they're the only ones that stop being free.
  claim if result is some(first) {
    (every unit in first..first + count { (old self).is_free(unit) and not @is_free(unit) })
      and every unit: Int {
        first <= unit < first + count or @is_free(unit) == (old self).is_free(unit)
      }
  } else {
    identical(self, old self)
  }

  claim @extent_count() == (old self).extent_count()
  claim every extent: Int { @is_leaving(extent) == (old self).is_leaving(extent) }

  extent = try @index.find(count)
  edit share = @shares[extent]
  first = masks.find_run(share.free, count) else panic("the index has each extent's longest run")
  proof masks.taking_out(share.free, masks.run(first, count))
  share.free &= ~masks.run(first, count)
  @index.set(extent, masks.longest_run(share.free))
  @free_units -= count
  extent * units_per_extent + first
}

// Acts on a notice from the relay, unless any part of it can't be true. The extents that it leaves
// recalled and empty are added to `given_up`. It's early if it has overtaken another notice.
pub fn Room.apply(edit self, kind: Kind, parts: [Part], is_early: Bool, edit given_up: List<Size>)
    fails BadPacket {
  proved require kind is :granted | :freed | :recalled, ranges.ascend(parts), @is_losing(given_up)
  proved require every part in parts { part.extent < @extent_count() }
  claim never panics
  claim if fails { identical(self, old self) and given_up == old given_up }
  claim if succeeds { @has_applied(old self, kind, parts) and @is_losing(given_up) }

  if not parts.all(part => @can_apply(kind, part, is_early)) { fail :contradictory }
  for done, part in parts {
    invariant @has_applied(old self, kind, parts[..done]) and @is_losing(given_up)
    invariant every later in parts[done..] { @shares[later.extent] == old @shares[later.extent] }

    match kind {
      :granted => @grant(part, edit given_up)
      :freed => @restore(part, edit given_up)
      else => @recall(part, edit given_up)
    }
  }
}

fn Room.can_apply(self, kind: Kind, part: Part, is_early: Bool) -> Bool {
  match kind {
    :granted => @can_grant(part)
    :freed => @can_restore(part) and (is_early or @shares[part.extent].is_granted)
    else => @can_recall(part)
  }
}

fn Room.can_grant(self, part: Part) -> Bool {
  not @shares[part.extent].is_granted and @can_restore(part)
}

fn Room.grant(edit self, part: Part, edit given_up: List<Size>) {
  require part.extent < @shares.size, @can_grant(part)
  claim never panics
  claim @has_applied(old self, :granted, [part]) and @differs_only_at(old self, part.extent)
  claim if (old self).is_losing(old given_up) { @is_losing(given_up) }

  edit share = @shares[part.extent]
  share.is_granted = true
  if not share.is_recalled { @granted_units += units_per_extent }
  @restore(part, edit given_up)
}

// Whether it has none of these units already.
fn Room.can_restore(self, part: Part) -> Bool {
  share = @shares[part.extent]
  share.free & part.units == 0 and not share.is_leaving
}

fn Room.restore(edit self, part: Part, edit given_up: List<Size>) {
  require part.extent < @shares.size, @can_restore(part)
  claim never panics
  claim @has_applied(old self, :freed, [part]) and @differs_only_at(old self, part.extent)
  claim if (old self).is_losing(old given_up) { @is_losing(given_up) }
  claim given_up == old given_up
    or (given_up == old given_up + [part.extent]
      and old @shares[part.extent].free | part.units == masks.whole_extent
      and @shares[part.extent].free == 0)

  edit share = @shares[part.extent]
  share.free |= part.units
  if share.is_recalled {
    give_up_if_empty(edit share, part.extent, edit given_up)
  } else {
    @index.set(part.extent, masks.longest_run(share.free))
    @free_units += part.units.count_ones()
  }
}

fn Room.can_recall(self, part: Part) -> Bool {
  share = @shares[part.extent]
  part.units == masks.whole_extent and not share.is_recalled and not share.is_leaving
}

// Stops using an extent. It's added to `given_up` by whichever call brings back its last unit.
fn Room.recall(edit self, part: Part, edit given_up: List<Size>) {
  require part.extent < @shares.size, @can_recall(part)
  claim never panics
  claim @has_applied(old self, :recalled, [part]) and @differs_only_at(old self, part.extent)
  claim if (old self).is_losing(old given_up) { @is_losing(given_up) }
  claim given_up == old given_up
    or (given_up == old given_up + [part.extent]
      and old @shares[part.extent].free == masks.whole_extent
      and @shares[part.extent].free == 0)

  edit share = @shares[part.extent]
  share.is_recalled = true
  @index.set(part.extent, 0)
  if share.is_granted { @granted_units -= units_per_extent }
  @free_units -= share.free.count_ones()
  give_up_if_empty(edit share, part.extent, edit given_up)
}

// Until every unit is back, a block may be on its way to the extent, or held in it.
fn give_up_if_empty(edit share: Share, extent: Size, edit given_up: List<Size>) {
  if share.is_granted and share.free == masks.whole_extent {
    share = Share { is_leaving: true }
    given_up.push(extent)
  }
}

// Records that a notice now gives these extents up, so that they may be granted again.
pub fn Room.announce_given_up(edit self, parts: [Part]) {
  proved require every part in parts { part.extent < @extent_count() }
  claim @extent_count() == (old self).extent_count() and @free_units == old @free_units
  claim every unit: Int { @is_free(unit) == (old self).is_free(unit) }
  claim every extent: Int {
    @is_leaving(extent) == ((old self).is_leaving(extent) and not ranges.touches(parts, extent))
  }

  for part in parts { @shares[part.extent].is_leaving = false }
}

// The rest of this file is only for proofs.

pub spec fn Room.extent_count(self) -> Int { @shares.size }

// Whether one of the region's units has been given to this sender, and not used since.
pub spec fn Room.is_free(self, unit: Int) -> Bool {
  extent = unit / units_per_extent
  0 <= extent < @shares.size and has_bit(@shares[extent].free, unit % units_per_extent)
}

pub spec fn Room.is_leaving(self, extent: Int) -> Bool {
  0 <= extent < @shares.size and @shares[extent].is_leaving
}

// Whether the sender has a unit: it was handed over, and no packet has yet handed it back.
pub spec fn Room.has(self, unit: Int) -> Bool {
  @is_free(unit) or (unit >= 0 and @is_leaving(unit / units_per_extent))
}

// Whether the list has just the extents that are leaving, once each.
pub spec fn Room.is_losing(self, given_up: [Size]) -> Bool {
  every extent: Size { given_up.count_of(extent) == Int(@is_leaving(extent)) }
}

// Whether it has gained just the units that a notice hands over, none of which it had before.
pub spec fn Room.has_applied(self, before: Room, kind: Kind, parts: [Part]) -> Bool {
  @shares.size == before.shares.size and every unit: Int {
    is_gained = kind != :recalled and ranges.covers(parts, unit)
    Int(@has(unit)) == Int(before.has(unit)) + Int(is_gained)
      and (not @is_free(unit) or before.is_free(unit) or is_gained)
  }
}

spec fn Room.differs_only_at(self, before: Room, extent: Size) -> Bool {
  every index, share in before.shares { index == extent or @shares.get(index) == share }
}
