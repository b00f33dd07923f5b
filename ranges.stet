// The body of a notice, which is a list of ranges of units in ascending order.
//
// Each range is two varints: how far it starts after the end of the last one, and its length.
// Adjacent units always go in one range, even if they're in different extents.
import leb128
import ./layout { ExtentCount, units_per_extent }
import ./masks
import ./refusals { BadPacket }

// Keeps a notice small enough for a slow link. One extent can have this many runs, so any extent
// fits in a notice. It's also the most extents that a notice can touch.
pub const max_ranges = 32

// Some of one extent's units.
pub data Part { extent: Size, units: u64 }

pub fn Part.whole(extent: Size) -> Part { Part { extent, units: masks.whole_extent } }

pub spec fn Part.has(self, unit: Int) -> Bool {
  unit / units_per_extent == @extent and has_bit(@units, unit % units_per_extent)
}

// Appends the ranges that the parts cover. They have to be in order of their extents.
pub fn write(parts: [Part], edit out: List<u8>) {
  // start..end is the range that may still grow, and the one before it ended at `written`.
  var written = 0, start = 0, end = 0
  for part in parts {
    var rest = part.units
    while rest != 0 {
      (first, count) = masks.lowest_run(rest)
      rest = masks.without_lowest_run(rest)
      run_start = part.extent * units_per_extent + first
      if run_start != end {
        write_range(edit out, start - written, end - start)
        written = end
        start = run_start
      }

      end = run_start + count
    }
  }

  write_range(edit out, start - written, end - start)
}

fn write_range(edit out: List<u8>, gap: Int, length: Int) {
  if length == 0 { return }
  leb128.put(edit out, u64(gap))
  leb128.put(edit out, u64(length))
}

// Replaces `parts` with those of a notice's body. No extent is in the result twice.
pub fn read(body: [u8], extent_count: ExtentCount, edit parts: List<Part>) fails BadPacket {
  parts.clear()
  unit_count = extent_count * units_per_extent
  var at = 0, end = 0
  while at < body.size {
    gap = leb128.read(body, edit at) else fail :malformed
    length = leb128.read(body, edit at) else fail :malformed
    if gap > u64(unit_count - end) { fail :malformed }
    start = end + Int(gap)
    if length == 0 or length > u64(unit_count - start) { fail :malformed }
    end = start + Int(length)
    add_range(edit parts, start, end)
  }
}

fn add_range(edit parts: List<Part>, start: Size, end: Size) fails BadPacket {
  var unit = start
  while unit < end {
    extent = unit / units_per_extent
    first = unit % units_per_extent
    count = min(end - unit, units_per_extent - first)
    units = masks.run(first, count)
    if edit parts.last() is some(last) and last.extent == extent {
      last.units |= units
    } else {
      // Otherwise a forged range of a few bytes could cost memory for every extent there is.
      if parts.size == max_ranges { fail :malformed }
      parts.push(Part { extent, units })
    }

    unit += count
  }
}
