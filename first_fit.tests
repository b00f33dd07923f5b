type RunLength = Int where 0 <= it <= 64

// The sizes are on both sides of each point where the tree gains a level.
test "it finds the same extent as a scan" (changes: List<(u16, RunLength, UnitCount)>) {
  for extent_count in [1, 8, 9, 64, 65, 512, 513] {
    var index = FirstFit.new(extent_count), runs = List.filled(extent_count, 0)
    for (pick, longest, count) in changes {
      for extent in [Int(pick) % extent_count, extent_count - 1 - Int(pick) % extent_count] {
        index.set(extent, longest)
        runs[extent] = longest
        expect index.find(count) == runs.find_where(run => run >= count)
      }
    }
  }
}
