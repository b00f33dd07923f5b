// The first unit and the length of each run, found one bit at a time.
fn plain_runs(mask: u64) -> List<(Int, Int)> {
  var runs = List<(Int, Int)>(), length = 0
  for unit in 0..=64 {
    if unit < 64 and (mask >> unit) & 1 == 1 {
      length += 1
    } else if length > 0 {
      runs.push((unit - length, length))
      length = 0
    }
  }

  runs
}

fn expect_plain_answers(mask: u64) {
  runs = plain_runs(mask)
  expect run_count(mask) == runs.size
  expect longest_run(mask) == (runs.map(each_run => each_run.1).max() else 0)
  for count in 1..=64 {
    expect find_run(mask, count) == runs.first_where(each_run => each_run.1 >= count)?.0
  }

  if runs.first() is some(lowest) {
    (first, count) = lowest_run(mask)
    expect first == lowest.0 and count == lowest.1
    expect plain_runs(without_lowest_run(mask)) == runs[1..]
  }
}

test "the bit tricks agree with a scan, on any mask" (mask: u64, other: u64) {
  expect_plain_answers(mask)
  expect_plain_answers(mask | other)
  expect_plain_answers(~mask)
}

// Generated masks seldom have long runs.
test "every single run is built and found" {
  for first in 0..64 {
    for count in 1..=64 - first {
      expect plain_runs(run(first, count)) == [(first, count)]
      expect_plain_answers(run(first, count))
    }
  }
}
