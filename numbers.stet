// Remembers which packet numbers have arrived, in two words.

// How far a packet's number can be ahead of the oldest one that's missing.
pub const window = 64

// The set of every number below `floor`, and of `floor + i` for each bit i of `above`. The floor
// itself is the lowest number that's missing.
pub data Numbers { floor: Size = 0, above: u64 = 0 } where above & 1 == 0

pub fn Numbers.has(self, number: Size) -> Bool {
  number < @floor or (number - @floor < window and (@above >> (number - @floor)) & 1 == 1)
}

// One more than the highest number in the set.
pub fn Numbers.end(self) -> Int {
  claim @are_below(result)

  @floor + @above.bit_width()
}

pub spec fn Numbers.are_below(self, limit: Int) -> Bool {
  every number: Size { not @has(number) or number < limit }
}

pub spec fn Numbers.has_all(self, other: Numbers) -> Bool {
  other.floor <= @floor and other.bits_from(@floor) & ~@above == 0
}

pub fn Numbers.can_add(self, number: Size) -> Bool { number < @floor + window }

pub fn Numbers.add(edit self, number: Size) {
  require @can_add(number)
  claim every other: Size { @has(other) == (other == number or (old self).has(other)) }

  claim if (old self).has(number) { self == old self }

  if number >= @floor {
    self = settled(@floor, @above | (u64(1) << (number - @floor)))
  }
}

pub fn Numbers.add_all(edit self, other: Numbers) {
  claim every number: Size {
    @has(number) == (other.has(number) or (old self).has(number))
  }

  claim @floor >= old @floor and @has_all(other)
  claim if (old self).has_all(other) { self == old self }

  floor = max(@floor, other.floor)
  self = settled(floor, @bits_from(floor) | other.bits_from(floor))
}

fn Numbers.bits_from(self, floor: Size) -> u64 {
  require floor >= @floor

  if floor - @floor < window { @above >> (floor - @floor) } else { 0 }
}

// Moves the floor up past the numbers that are there.
fn settled(floor: Size, bits: u64) -> Numbers {
  present = (~bits).trailing_zeros()
  Numbers {
    floor: Size.of(floor + present) else run_out(),
    above: if present < window { bits >> present } else { 0 },
  }
}

// At a billion packets a second, this would take over two years.
pub fn run_out() -> never { panic("a link has carried 2^56 packets") }
