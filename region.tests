const ann: Owner = 0
const bo: Owner = 1
const now = MonotonicTime.distant_past()

// Ann has the first extent and Bo the second. The third is unowned.
fn shared_region() -> Region {
  var region = Region.new(Layout { extent_count: 3, unit_size: 4 })
  region.grant(0, ann, now)
  region.grant(1, bo, now)
  for extent in 0..2 { expect region.report(extent) == Part.whole(extent) }
  region
}

test "a block is stored where its sender put it" {
  var region = shared_region()
  block = region.store(bo, 20, 66, "hello")
  expect block.sender == 20 and block.offset == 264 and block.size == 5
  expect region.read(block) == "hello".bytes and region.extents[1].held == 0b1100
}

test "a sender can't write outside its own extents" {
  var region = shared_region()
  expect region.store(ann, 10, 64, "x") fails :not_granted
  expect region.store(ann, 10, 128, "x") fails :not_granted
  expect region.store(ann, 10, 192, "x") fails :malformed
  expect region.store(ann, 10, 63, "spill") fails :malformed
  expect region.store(ann, 10, 0, "x".repeat(257)) fails :malformed
  expect region.bytes.all(byte => byte == 0)
}

test "bytes can't be written again until they're freed and reported" {
  var region = shared_region()
  block = region.store(ann, 10, 2, "hello")
  expect region.store(ann, 10, 3, "x") fails :not_returned
  expect region.store(ann, 10, 1, "spill") fails :not_returned
  expect region.read(block) == "hello".bytes

  expect region.release(block, now)
  expect region.store(ann, 10, 3, "x") fails :not_returned
  expect region.report(0) == Part { extent: 0, units: 0b1100 }
  expect region.store(ann, 10, 3, "x").offset == 12
}

test "freed units gather until they're reported" {
  var region = shared_region()
  first = region.store(bo, 20, 64, "")
  second = region.store(bo, 20, 65, "x")
  expect region.release(second, now)
  expect not region.release(first, now)
  expect region.report(1).units == 0b11 and region.report(1).units == 0
}

test "an extent is reclaimed only from its owner, when it's recalled and all its room is back" {
  var region = shared_region()
  whole = [Part.whole(0)]
  expect region.reclaim(ann, whole, false) fails :not_recalled
  region.recall(0)
  expect region.extents[0].tenure == :recalling(ann)
  expect region.reclaim(ann, whole, false) fails :not_recalled
  region.announce_recalls(whole)

  // The sender has used two units, and both blocks have to arrive first.
  rest = [Part { extent: 0, units: ~u64(0b11) }]
  kept = region.store(ann, 10, 0, "kept")
  expect region.reclaim(ann, rest, false) fails :not_returned
  _ = region.release(region.store(ann, 10, 1, "late"), now)

  for are_full in [false, true] {
    expect region.reclaim(ann, whole, are_full) fails :not_returned
  }

  expect region.reclaim(ann, rest, true) fails :malformed
  expect region.reclaim(bo, rest, false) fails :not_granted
  expect region.reclaim(ann, [rest[0], Part.whole(1)], false) fails :not_granted
  expect region.extents[0].owner() == ann

  region.reclaim(ann, rest, false)
  expect region.store(ann, 10, 2, "too late") fails :not_granted
  region.grant(0, bo, now)
  expect region.report(0).units == ~u64(1) and region.read(kept) == "kept".bytes
  expect region.store(bo, 20, 0, "x") fails :not_returned
}
