// How the relay's region is divided. It's a row of equal extents, and each extent is a row of 64
// equal units, so one word can say which of an extent's units are in some state (masks.stet).

pub const units_per_extent = 64

// These two limits keep every offset in the region far inside an Int.
pub type ExtentCount = Int where 1 <= it <= 1 << 24
pub type UnitSize = Int where 1 <= it <= 1 << 24

pub type UnitCount = Int where 1 <= it <= units_per_extent

// A relay and all of its senders have to be given the same one, or the relay refuses them room.
pub data Layout { extent_count: ExtentCount, unit_size: UnitSize }

// The size of an extent in bytes, which is also that of the largest block.
pub fn Layout.extent_size(self) -> Size { @unit_size * units_per_extent }

pub fn Layout.region_size(self) -> Size { @extent_count * @extent_size() }

// Returns how many units a block of `size` bytes takes up, or none if no extent could hold it. An
// empty block takes one, so that it has a place of its own.
pub fn Layout.units_for(self, size: Size) -> UnitCount? {
  if size > @extent_size() { return none }
  max(size.ceil_div(@unit_size), 1)
}
