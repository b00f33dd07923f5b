const extent_count = 5

type Extent = Int where 0 <= it < extent_count
type Step = grant(Extent) | carve(UnitCount) | carve_small(u8) | restore(u8) | recall(Extent)

// The plain version has a flag for each unit, and tries every place in turn.
fn plain_carve(edit is_free: [Bool], count: Int) -> Int? {
  for first in 0..is_free.size {
    if first % 64 + count <= 64 and is_free[first..first + count].all(flag => flag) {
      is_free[first..first + count].fill(false)
      return first
    }
  }

  none
}

test "it carves the same places as a plain first fit" (steps: List<Step>) {
  var room = Room.new(extent_count), is_free = List.filled(extent_count * 64, false)
  var granted = Set<Int>(), recalled = Set<Int>(), blocks = List<(Int, Int)>()
  for step in steps {
    var count = 0
    match step {
      :grant(extent) => {
        expect room.can_grant(Part.whole(extent)) == not granted.has(extent)
        if granted.add(extent) {
          room.grant(Part.whole(extent))
          is_free[extent * 64..extent * 64 + 64].fill(true)
        }
      }
      :carve(units) => count = units
      :carve_small(pick) => count = Int(pick) % 9 + 1
      :restore(pick) => if not blocks.is_empty() {
        (first, units) = blocks.remove(Int(pick) % blocks.size)
        part = Part { extent: first / 64, units: masks.run(first % 64, units) }
        room.restore(part)
        expect not room.can_restore(part)
        is_free[first..first + units].fill(true)
      }
      :recall(extent) => {
        expect room.can_recall(Part.whole(extent)) == not recalled.has(extent)
        if recalled.add(extent) { room.recall(Part.whole(extent)) }
      }
    }

    for extent in recalled { is_free[extent * 64..extent * 64 + 64].fill(false) }
    emptied = recalled.keys().filter(extent => {
      granted.has(extent) and blocks.all(block => block.0 / 64 != extent)
    })

    expect room.recalled.map(extent => Int(extent)).sorted() == recalled.keys().sorted()
    for extent in emptied {
      expect room.left_in(extent) == masks.whole_extent
      expect not room.can_grant(Part.whole(extent)) and not room.can_recall(Part.whole(extent))
      room.give_up([Part.whole(extent)])
      granted.swap_remove(extent)
      recalled.swap_remove(extent)
    }

    if count > 0 {
      place = room.carve(count)
      expect place == plain_carve(edit is_free, count)
      if place is some(first) { blocks.push((first, count)) }
    }

    expect room.free_units == is_free.count(flag => flag)
    expect room.granted_units == 64 * granted.difference(recalled).size
  }
}

test "a block stays inside one extent" {
  var room = Room.new(2)
  for extent in 0..2 { room.grant(Part.whole(extent)) }
  expect room.carve(40) == 0 and room.carve(40) == 64
  expect room.carve(25) is none and room.carve(24) == 40 and room.carve(24) == 104
}

test "a region can have just one extent" {
  var room = Room.new(1)
  expect room.carve(1) is none and not room.can_apply(:freed, Part { extent: 0, units: 1 }, false)
  room.grant(Part.whole(0))
  expect room.carve(64) == 0 and room.carve(1) is none
}
