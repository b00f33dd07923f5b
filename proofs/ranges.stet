part of ranges

// What `read` knows of the parts that it has found so far.
spec fn end_before(parts: [Part], end: Int) -> Bool {
  ascend(parts) and every part in parts { part.units != 0 and part.extent * units_per_extent < end }
}

proof fn one_range(gap: Int, length: Int) {
  require 0 <= gap <= Int.max_value(), 0 < length <= Int.max_value()

  spec body = leb128.encoding(gap) + leb128.encoding(length)
  claim reach(body) == gap + length
  claim every unit: Int { names(body, unit) == (gap <= unit < gap + length) }
}

// A varint reads the same whatever follows it.
proof fn end_ignores(a: [u8], b: [u8], i: Int) {
  require leb128.end(a, i) > 0
  decreases 10 - i
  claim leb128.end(a + b, i) == leb128.end(a, i)

  if a[i] >= 128 { end_ignores(a, b, i + 1) }
}

proof fn value_ignores(a: [u8], b: [u8], size: Int) {
  require size <= a.size
  claim leb128.value(a + b, size) == leb128.value(a, size)

  if size > 0 { value_ignores(a, b, size - 1) }
}

proof fn first_range_ignores(a: [u8], b: [u8]) {
  claim if first_range(a) is some(range) {
    first_range(a + b) == Range { ..range, rest: range.rest + b }
  }

  if first_range(a) is none { return }
  after_gap = a[leb128.end(a, 0)..]
  end_ignores(after_gap, b, 0)
  value_ignores(after_gap, b, leb128.end(after_gap, 0))
}

// The second body's ranges carry on from where the first one's end.
proof fn joined(a: [u8], b: [u8]) {
  claim if reach(a) is some(end) and reach(b) is some(more) { reach(a + b) == end + more }

  claim every unit: Int {
    if reach(a) is some(end) {
      names(a + b, unit) == (names(a, unit) or names(b, unit - end))
    }
  } by {
    joined_at(a, b, unit)
  }
}

proof fn joined_at(a: [u8], b: [u8], unit: Int) {
  decreases a.size
  claim if reach(a) is some(end) and reach(b) is some(more) { reach(a + b) == end + more }
  claim if reach(a) is some(end) {
    names(a + b, unit) == (names(a, unit) or names(b, unit - end))
  }

  first_range_ignores(a, b)
  if first_range(a) is some(range) { joined_at(range.rest, b, unit - range.gap - range.length) }
}

pub spec fn lowest_unit(part: Part) -> Int {
  part.extent * units_per_extent + part.units.trailing_zeros()
}

// Any list that covers these parts, and a unit in a later extent, is longer.
proof fn one_more_extent(parts: [Part], unit: Int, others: [Part]) {
  require ascend(parts), covers(others, unit)
  require every part in parts {
    part.units != 0 and part.extent < unit / units_per_extent and covers(others, lowest_unit(part))
  }

  claim others.size > parts.size

  extents = parts.map(part => Int(part.extent)) + [unit / units_per_extent]
  pigeonhole(extents, extent => extent, others.map(part => Int(part.extent)))
}

// There's just one way to list a set of units.
pub proof fn same_units(a: [Part], b: [Part]) {
  require ascend(a),
    ascend(b),
    every part in a { part.units != 0 },
    every part in b { part.units != 0 }
  require every unit: Int { covers(a, unit) == covers(b, unit) }
  claim a == b

  prove every part in a { b.has(part) } by { is_listed(part, a, b) }
  prove every part in b { a.has(part) } by { is_listed(part, b, a) }
}

proof fn is_listed(part: Part, a: [Part], b: [Part]) {
  require ascend(a), ascend(b), a.has(part), part.units != 0
  require every unit: Int { covers(a, unit) == covers(b, unit) }
  claim b.has(part)

  prove covers(a, lowest_unit(part))

  if b.first_where(other => other.extent == part.extent) is some(other) {
    differs = Part { ..part, units: part.units ^ other.units }
    if differs.units != 0 {
      prove covers(a, lowest_unit(differs)) == part.has(lowest_unit(differs))
    }
  }
}

pub proof fn sorted_parts_ascend(parts: [Part]) {
  require every i in 1..parts.size { parts[i - 1].extent <= parts[i].extent }
  require every extent: Size { parts.count(part => part.extent == extent) <= 1 }
  claim ascend(parts)
}
