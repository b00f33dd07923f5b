// The body of a notice, which is a list of ranges of units in ascending order.
//
// Each range is two varints: how far it starts after the end of the last one, and its length.
// Adjacent units always go in one range, even if they're in different extents.

part proofs/ranges

import leb128
import ./layout { ExtentCount, units_per_extent }
import ./masks
import ./refusals { BadPacket }

// Keeps a notice small enough for a slow link. One extent can have this many runs, so any extent
// fits in a notice. It's also the most extents that a notice can touch.
pub const max_ranges = 32

// Some of one extent's units.
pub data Part { extent: Size, units: u64 }

pub fn Part.whole(extent: Size) -> Part { Part { extent, units: masks.whole_extent } }

pub spec fn Part.has(self, unit: Int) -> Bool {
  unit / units_per_extent == @extent and has_bit(@units, unit % units_per_extent)
}

pub spec fn covers(parts: [Part], unit: Int) -> Bool {
  any part in parts { part.has(unit) }
}

pub spec fn touches(parts: [Part], extent: Int) -> Bool {
  any part in parts { part.extent == extent }
}

// Whether no extent is there twice, and they're in order.
pub spec fn ascend(parts: [Part]) -> Bool {
  every j in 0..parts.size {
    every i in 0..j { parts[i].extent < parts[j].extent }
  }
}

// One range of a body, and the bytes after it.
pub spec data Range { gap: Int, length: Int, rest: [u8] }

pub spec fn first_range(body: [u8]) -> Range? {
  claim if result is some(range) {
    range.rest.size < body.size and range.gap >= 0 and range.length > 0
  }

  after_gap = body[leb128.end(body, 0)..]
  if leb128.end(body, 0) == 0 or leb128.end(after_gap, 0) == 0 { return none }
  if leb128.first(after_gap) == 0 { return none }
  rest = after_gap[leb128.end(after_gap, 0)..]
  Range { gap: Int(leb128.first(body)), length: Int(leb128.first(after_gap)), rest }
}

// Whether a unit is in one of a body's ranges. This is what a notice means, to both sides' claims.
pub spec fn names(body: [u8], unit: Int) -> Bool {
  decreases body.size

  range = first_range(body) else return false
  range.gap <= unit < range.gap + range.length or names(range.rest, unit - range.gap - range.length)
}

// Where a body's last range ends, or none if the body isn't in the format.
pub spec fn reach(body: [u8]) -> Int? {
  decreases body.size
  claim if result is some(end) { end >= 0 }

  if body.is_empty() { return 0 }
  range = try first_range(body)
  range.gap + range.length + try reach(range.rest)
}

// Replaces `out` with the ranges that the parts cover. They have to be in order of their extents.
pub fn write(parts: [Part], edit out: List<u8>) {
  proved require ascend(parts)
  claim never panics
  claim every unit: Int { names(out, unit) == covers(parts, unit) }
  claim reach(out) is some(end) and (end == 0 or covers(parts, end - 1))

  out.clear()

  // start..end is the range that may still grow, and the one before it ended at `written`.
  var written = 0, start = 0, end = 0
  for done, part in parts {
    invariant reach(out) == written
      and (start < end and covers(parts, end - 1) or end == 0 and start == 0 and written == 0)
    invariant every unit: Int {
      (names(out, unit) or start <= unit < end) == covers(parts[..done], unit)
    }

    var rest = part.units
    while rest != 0 {
      invariant reach(out) == written
        and (start < end and covers(parts, end - 1) or end == 0 and start == 0 and written == 0)
      invariant 0 <= written <= start <= end <= (part.extent + 1) * units_per_extent
      invariant every bit in 0..64 {
        not has_bit(rest, bit) or end <= part.extent * units_per_extent + bit
      }

      invariant every unit: Int {
        (names(out, unit) or start <= unit < end or Part { ..part, units: rest }.has(unit))
          == (covers(parts[..done], unit) or part.has(unit))
      }

      (first, count) = masks.lowest_run(rest)
      rest = masks.without_lowest_run(rest)
      run_start = part.extent * units_per_extent + first
      if run_start != end {
        write_range(edit out, start - written, end - start)
        written = end
        start = run_start
      }

      end = run_start + count
    }
  }

  write_range(edit out, start - written, end - start)
}

fn write_range(edit out: List<u8>, gap: Int, length: Int) {
  claim if length == 0 { out == old out }
  claim if length != 0 and reach(old out) is some(end) {
    reach(out) == end + gap + length and every unit: Int {
      names(out, unit) == (names(old out, unit) or end + gap <= unit < end + gap + length)
    }
  }

  if length == 0 { return }
  leb128.put(edit out, u64(gap))
  leb128.put(edit out, u64(length))
  proof one_range(gap, length)
  proof joined(old out, leb128.encoding(gap) + leb128.encoding(length))
}

// Replaces `parts` with those of a notice's body. No extent is in the result twice.
pub fn read(body: [u8], extent_count: ExtentCount, edit parts: List<Part>) fails BadPacket {
  claim if succeeds {
    every unit: Int { covers(parts, unit) == names(body, unit) }
  }

  claim if succeeds { ascend(parts) }
  claim never panics
  claim if succeeds {
    every part in parts { part.extent < extent_count and part.units != 0 }
  }

  // It refuses only a body that isn't in the format, overruns the region or has too many extents.
  claim if fails and reach(body) is some(end) and end <= extent_count * units_per_extent {
    every others: List<Part> {
      if every unit: Int { not names(body, unit) or covers(others, unit) } {
        others.size > max_ranges
      }
    }
  }

  parts.clear()
  unit_count = extent_count * units_per_extent
  var at = 0, end = 0
  while at < body.size {
    invariant 0 <= at <= body.size
    invariant if reach(body) is some(whole) { reach(body[at..]) == whole - end }
    invariant 0 <= at <= body.size and 0 <= end <= unit_count and end_before(parts, end)
    invariant every unit: Int {
      names(body, unit) == (covers(parts, unit) or names(body[at..], unit - end))
    }

    gap = leb128.read(body, edit at) else fail :malformed
    length = leb128.read(body, edit at) else fail :malformed
    if gap > u64(unit_count - end) { fail :malformed }
    start = end + Int(gap)
    if length == 0 or length > u64(unit_count - start) { fail :malformed }
    end = start + Int(length)
    add_range(edit parts, start, end)
  }
}

fn add_range(edit parts: List<Part>, start: Size, end: Size) fails BadPacket {
  proved require end_before(parts, start) and start < end
  claim if succeeds {
    end_before(parts, end) and every other: Int {
      covers(parts, other) == (covers(old parts, other) or start <= other < end)
    }
  }

  claim if fails {
    every others: List<Part> {
      if every other: Int {
        not (covers(old parts, other) or start <= other < end) or covers(others, other)
      } {
        others.size > max_ranges
      }
    }
  }

  var unit = start
  while unit < end {
    invariant start <= unit <= end and end_before(parts, unit)
    invariant every other: Int {
      covers(parts, other) == (covers(old parts, other) or start <= other < unit)
    }

    extent = unit / units_per_extent
    first = unit % units_per_extent
    count = min(end - unit, units_per_extent - first)
    units = masks.run(first, count)
    if edit parts.last() is some(last) and last.extent == extent {
      last.units |= units
    } else {
      // Otherwise a forged range of a few bytes could cost memory for every extent there is.
      prove every part in parts { part.extent < extent and covers(parts, lowest_unit(part)) }
      prove every others: List<Part> {
        if covers(others, unit) and every part in parts { covers(others, lowest_unit(part)) } {
          others.size > parts.size
        }
      } by {
        one_more_extent(parts, unit, others)
      }

      if parts.size == max_ranges { fail :malformed }
      parts.push(Part { extent, units })
    }

    unit += count
  }
}
