// Finds the lowest extent that has a long enough run of free units, in logarithmic time.
import ./layout { ExtentCount, UnitCount }

// A binary tree in a list. Node n has the children 2n and 2n + 1, and holds the longest run that's
// below it. The root is node 1, and the second half of the list has a leaf for each extent.
pub type FirstFit { longest: List<u8> }

pub fn FirstFit.new(extent_count: ExtentCount) -> FirstFit {
  leaf_count = 1 << u64(extent_count - 1).bit_width()
  FirstFit { longest: List.filled(2 * leaf_count, u8(0)) }
}

pub fn FirstFit.find(self, count: UnitCount) -> Size? {
  if @longest[1] < count { return none }
  leaf_count = @longest.size / 2
  var node = 1
  while node < leaf_count { node = 2 * node + Int(@longest[2 * node] < count) }
  node - leaf_count
}

pub fn FirstFit.set(edit self, extent: Size, longest_run: Int) {
  var node = @longest.size / 2 + extent, longest = u8(longest_run)
  while node > 0 and @longest[node] != longest {
    @longest[node] = longest
    longest = max(longest, @longest[node ^ 1])
    node /= 2
  }
}
