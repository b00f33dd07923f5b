// Adds a number near the floor for each step, and returns the same set as a plain list.
fn add_each(edit numbers: Numbers, steps: [u8]) -> List<Int> {
  var added = List<Int>()
  for step in steps {
    number = max(numbers.floor + Int(step) % 70 - 6, 0)
    numbers.add(number)
    added.push(number)
  }

  added
}

test "it has just the numbers that were added" (steps: List<u8>) {
  var numbers = Numbers {}
  added = add_each(edit numbers, steps)
  for number in 0..numbers.floor + 70 { expect numbers.has(number) == added.has(number) }
  expect numbers.end() == (added.max() else -1) + 1
}

test "add_all makes the union" (steps: List<u8>, other_steps: List<u8>) {
  var numbers = Numbers {}, other = Numbers {}
  added = add_each(edit numbers, steps) + add_each(edit other, other_steps)
  numbers.add_all(other)
  for number in 0..numbers.floor + 70 { expect numbers.has(number) == added.has(number) }
}

test "one missing number holds the window back" {
  var numbers = Numbers {}
  for number in 1..64 { numbers.add(number) }
  expect not numbers.can_add(64)
  numbers.add(0)
  expect numbers == Numbers { floor: 64 } and numbers.can_add(127)
}

test "a set that's far behind adds nothing" {
  var numbers = Numbers { floor: 100, above: 0b10 }
  numbers.add_all(Numbers { floor: 3, above: 0b110 })
  expect numbers == Numbers { floor: 100, above: 0b10 }
}
