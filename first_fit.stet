// Finds the lowest extent that has a long enough run of free units, in logarithmic time.
import ./layout { ExtentCount, UnitCount, units_per_extent }

const fanout = 8
const each_byte: u64 = 0x0101_0101_0101_0101

// A tree in a list of bytes, where each node holds the longest run that's below it. Eight siblings
// fill one word, so they're compared at once. The top eight come first, and the children of node n
// start at 8(n + 1). From `first_leaf` on, there's a node for each extent.
pub type FirstFit { longest: List<u8>, first_leaf: Size }
  claim @first_leaf % fanout == 0 and @longest.size % fanout == 0
  claim @first_leaf < @longest.size <= fanout * (@first_leaf + 1)
  claim every longest in @longest { longest <= units_per_extent }

  // The last nodes of a level may have no children, and a search never goes there.
  claim every node in 0..@first_leaf { @longest[node] == 0 or fanout * (node + 1) < @longest.size }

pub fn FirstFit.new(extent_count: ExtentCount) -> FirstFit {
  claim result.leaf_count() >= extent_count and every extent: Size { result.run_at(extent) == 0 }

  var first_leaf = 0, width = fanout
  while width < extent_count {
    // The leaves' level has room for the children of every node above it.
    invariant width == (fanout - 1) * first_leaf + fanout and first_leaf % fanout == 0

    first_leaf += width
    width *= fanout
  }

  FirstFit { longest: List.filled(first_leaf + extent_count.round_up(fanout), u8(0)), first_leaf }
}

pub fn FirstFit.find(self, count: UnitCount) -> Size? {
  claim never panics
  claim if result is some(extent) { @run_at(extent) >= count }

  var siblings = 0
  loop {
    node = siblings + try first_long_enough(@longest, siblings, count)
    if node >= @first_leaf { return node - @first_leaf }
    siblings = fanout * (node + 1)
  }
}

// Returns which of the eight siblings that start at `at` is the first with a run of `count`.
inline fn first_long_enough(longest: [u8], at: Size, count: UnitCount) -> Int? {
  proved require at + fanout <= longest.size, every run in longest { run <= units_per_extent }
  claim never panics
  claim if result is some(i) { 0 <= i < fanout and longest[at + i] >= count }

  // No run is over 64, so adding this sets a byte's top bit just if its run is long enough.
  bias = each_byte * u64(128 - count)
  long_enough = (longest.load_le64(at) + bias) & (each_byte * 128)
  proof top_bits(longest.load_le64(at), count)
  if long_enough == 0 { none } else { long_enough.trailing_zeros() / 8 }
}

pub fn FirstFit.set(edit self, extent: Size, longest_run: Int) {
  proved require extent < @leaf_count(), 0 <= longest_run <= units_per_extent
  claim never panics
  claim @leaf_count() == (old self).leaf_count()
  claim every other: Size {
    @run_at(other) == if other == extent { longest_run } else { (old self).run_at(other) }
  }

  var node = @first_leaf + extent, longest = u8(longest_run)
  while @longest[node] != longest {
    @longest[node] = longest
    if node < fanout { return }
    siblings = @longest[node / fanout * fanout..][..fanout]
    for i in 0..fanout { longest = max(longest, siblings[i]) }
    node = node / fanout - 1
  }
}

// The rest of this file is only for proofs.

pub spec fn FirstFit.leaf_count(self) -> Int { @longest.size - @first_leaf }

// The longest run that it has on record for an extent.
pub spec fn FirstFit.run_at(self, extent: Size) -> Int { @longest.get(@first_leaf + extent) else 0 }

spec fn byte_of(word: u64, i: Int) -> Int {
  if 0 <= i < 8 { Int((word >> (8 * i)) & 255) } else { 0 }
}

proof fn top_bits(word: u64, count: UnitCount) {
  require every i in 0..8 { byte_of(word, i) <= units_per_extent }

  spec tops = (word +% each_byte *% u64(128 - count)) & (each_byte *% 128)
  claim tops == 0 or byte_of(word, tops.trailing_zeros() / 8) >= count by bits
}
