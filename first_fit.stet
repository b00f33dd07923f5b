// Finds the lowest extent that has a long enough run of free units, in logarithmic time.
import ./layout { ExtentCount, UnitCount }

const fanout = 8
const each_byte: u64 = 0x0101_0101_0101_0101

// A tree in a list of bytes, where each node holds the longest run that's below it. Eight siblings
// fill one word, so they're compared at once. The top eight come first, and the children of node n
// start at 8(n + 1). From `first_leaf` on, there's a node for each extent.
pub type FirstFit { longest: List<u8>, first_leaf: Size }

pub fn FirstFit.new(extent_count: ExtentCount) -> FirstFit {
  var first_leaf = 0, width = fanout
  while width < extent_count {
    first_leaf += width
    width *= fanout
  }

  FirstFit { longest: List.filled(first_leaf + extent_count.round_up(fanout), u8(0)), first_leaf }
}

pub fn FirstFit.find(self, count: UnitCount) -> Size? {
  // No run is over 64, so adding this sets a byte's top bit just if its run is long enough.
  bias = each_byte * u64(128 - count)
  var siblings = 0
  loop {
    long_enough = (@longest.load_le64(siblings) + bias) & (each_byte * 128)
    if long_enough == 0 { return none }
    node = siblings + long_enough.trailing_zeros() / 8
    if node >= @first_leaf { return node - @first_leaf }
    siblings = fanout * (node + 1)
  }
}

pub fn FirstFit.set(edit self, extent: Size, longest_run: Int) {
  var node = @first_leaf + extent, longest = u8(longest_run)
  while @longest[node] != longest {
    @longest[node] = longest
    if node < fanout { return }
    siblings = @longest[node / fanout * fanout..][..fanout]
    for i in 0..fanout { longest = max(longest, siblings[i]) }
    node = node / fanout - 1
  }
}
