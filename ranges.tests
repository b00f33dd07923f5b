fn written(parts: [Part]) -> List<u8> {
  var body = List<u8>()
  write(parts, edit body)
  body
}

fn parts_in(body: [u8], extent_count: ExtentCount) -> List<Part> {
  var parts = [Part.whole(9)].list()
  read(body, extent_count, edit parts)
  parts
}

test "the format, worked by hand" {
  expect written([]) == []
  expect written([Part { extent: 0, units: 0b0111_0011 }]) == [0, 2, 2, 3]
  expect written([Part { extent: 2, units: 0b10 }]) == [0x81, 1, 1]
}

test "a range carries on into the next extent" {
  parts = [Part { extent: 0, units: 1 << 63 }, Part.whole(1), Part { extent: 2, units: 0b11 }]
  expect written(parts) == [63, 67]
  expect parts_in([63, 67], 3) == parts
}

test "a range has to be whole, and inside the region" {
  expect parts_in([0, 64], 1) == [Part.whole(0)]
  expect parts_in([0, 65], 1) fails :malformed
  expect parts_in([65, 1], 1) fails :malformed
  expect parts_in([0, 60, 4, 1], 1) fails :malformed
  expect parts_in([0, 0], 1) fails :malformed
  expect parts_in([0], 1) fails :malformed
  expect parts_in([255, 255, 255, 255, 255, 255, 255, 255, 255, 1, 1], 1) fails :malformed
}

test "a notice touches at most 32 extents" {
  expect parts_in([0, 0x80, 16], 100).size == 32
  expect parts_in([0, 0x81, 16], 100) fails :malformed
}

test "any units read back the same, from the fewest ranges there can be" (extents: List<u64>) {
  var parts = List<Part>(), stretches = 0, was_set = false
  for extent, units in extents {
    if units != 0 { parts.push(Part { extent, units }) }
    for unit in 0..64 {
      is_set = (units >> unit) & 1 == 1
      if is_set and not was_set { stretches += 1 }
      was_set = is_set
    }
  }

  body = written(parts)
  if parts.size <= 32 {
    expect parts_in(body, extents.size + 1) == parts
  } else {
    expect parts_in(body, extents.size + 1) fails :malformed
  }

  // A varint ends with its only byte that's under 128.
  expect body.count(byte => byte < 128) == 2 * stretches
}
