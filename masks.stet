// Sets of units within one extent. Bit i of a mask stands for the extent's unit i, and a run is a
// stretch of set bits.
import ./layout { UnitCount, units_per_extent }

pub const whole_extent: u64 = 0xffff_ffff_ffff_ffff

pub type UnitIndex = Int where 0 <= it < units_per_extent

// Returns the mask of `count` units that start at `first`.
pub fn run(first: UnitIndex, count: UnitCount) -> u64 {
  require first + count <= units_per_extent
  claim every unit in 0..64 { has_bit(result, unit) == (first <= unit < first + count) }
  claim result.count_ones() == count

  (whole_extent >> (units_per_extent - count)) <<% first
}

// Returns where the lowest `count` adjacent units of the mask start.
pub fn find_run(mask: u64, count: UnitCount) -> UnitIndex? {
  claim if result is some(first) { has_run(mask, first, count) }
  claim every unit in 0..(result else 64) { not has_run(mask, unit, count) }

  // A bit of `starts` is set if a run of `length` starts there. The length doubles in each pass,
  // and there are always six, so there's no branch to mispredict.
  var starts = mask, length = 1
  for pass in 0..6 {
    invariant length == min(count, 1 << pass)
    invariant every unit in 0..64 { has_bit(starts, unit) == has_run(mask, unit, length) }

    step = min(length, count - length)
    proof shifted_bits(starts, step)
    starts &= starts >> step
    length += step
  }

  if starts == 0 { none } else { starts.trailing_zeros() }
}

// Returns the first unit and the length of the mask's lowest run.
pub fn lowest_run(mask: u64) -> (UnitIndex, UnitCount) {
  require mask != 0
  claim result.0 + result.1 <= units_per_extent
  claim every unit in 0..64 {
    has_bit(mask, unit)
      == (result.0 <= unit < result.0 + result.1 or has_bit(without_lowest_run(mask), unit))
  }

  claim every unit in 0..64 {
    if has_bit(without_lowest_run(mask), unit) { unit > result.0 + result.1 }
  }

  first = mask.trailing_zeros()
  (first, (~(mask >> first)).trailing_zeros())
}

// Adding the lowest bit carries through the lowest run, and so clears it.
pub fn without_lowest_run(mask: u64) -> u64 { mask & ((mask | (mask -% 1)) +% 1) }

pub fn run_count(mask: u64) -> Int { (mask & ~(mask <<% 1)).count_ones() }

pub fn longest_run(mask: u64) -> Int {
  claim 0 <= result <= units_per_extent and any unit in 0..64 { has_run(mask, unit, result) }
  claim every unit in 0..64 { not has_run(mask, unit, result + 1) }

  var rest = mask, longest = 0
  while rest != 0 {
    // Only runs that are no longer than `longest` have been taken out.
    invariant has_long_runs_of(rest, mask, longest)

    (first, count) = lowest_run(rest)
    prove has_run(mask, first, count)
    proof long_runs_stay(rest, mask, longest)
    longest = max(longest, count)
    rest = without_lowest_run(rest)
  }

  longest
}

pub spec fn has_run(mask: u64, first: Int, count: Int) -> Bool {
  every unit in first..first + count { has_bit(mask, unit) }
}

// Whether `rest` has each of the mask's runs that's longer than `longest`.
spec fn has_long_runs_of(rest: u64, mask: u64, longest: Int) -> Bool {
  every length in longest + 1..66 {
    every unit in 0..64 {
      not has_run(mask, unit, length) or has_run(rest, unit, length)
    }
  }
}

proof fn long_runs_stay(rest: u64, mask: u64, longest: Int) {
  require rest != 0, has_long_runs_of(rest, mask, longest)

  spec count = lowest_run(rest).1
  claim has_long_runs_of(without_lowest_run(rest), mask, max(longest, count))

  prove every length in count + 1..66 {
    every unit in 0..64 {
      not has_run(rest, unit, length) or has_run(without_lowest_run(rest), unit, length)
    }
  } by {
    longer_run_stays(rest, unit, length)
  }
}

// A run that's longer than the mask's lowest is clear of it.
proof fn longer_run_stays(mask: u64, unit: Int, length: Int) {
  require mask != 0, length > lowest_run(mask).1
  claim not has_run(mask, unit, length) or has_run(without_lowest_run(mask), unit, length)

  (first, count) = lowest_run(mask)
  prove not has_bit(mask, first + count)
}

proof fn shifted_bits(word: u64, step: UnitIndex) {
  claim every unit in 0..64 {
    has_bit(word & (word >> step), unit) == (has_bit(word, unit) and has_bit(word, unit + step))
  } by bits
}

pub proof fn taking_out(mask: u64, units: u64) {
  require every unit in 0..64 { has_bit(mask, unit) or not has_bit(units, unit) }
  claim (mask & ~units).count_ones() == mask.count_ones() - units.count_ones()
}
