// The spare extents, which are those that nobody has and that aren't set aside. They're kept so
// that the roomiest is found in logarithmic time.
import ./layout { ExtentCount, units_per_extent }

// An extent's rank is its room and then its turn, in one number. Turns only break ties, so it does
// no harm that they start again after this many.
const turn_count = 1 << 56
const not_spare = -1

type Turn = Int where 0 <= it < turn_count
type Rank = Int where not_spare <= it < (units_per_extent + 1) * turn_count

// A tree in a list, where each node holds the highest rank that's below it. Node 1 is the top, and
// the children of node n are 2n and 2n + 1. From `first_leaf` on, there's a node for each extent.
pub type Spares {
  ranks: List<Rank>,
  first_leaf: ExtentCount,
  next_turn: Turn,
  pub readonly size: Size,
}
  claim @ranks.size == 2 * @first_leaf
  claim every node in 1..@first_leaf { is_highest_below(@ranks, node) }
  claim @size == @ranks[@first_leaf..].count(rank => rank != not_spare)

// At first every extent is spare and empty, and the lowest is taken first.
pub fn Spares.new(extent_count: ExtentCount) -> Spares {
  claim result.extent_count() == extent_count
  claim every extent: Size {
    result.room_in(extent) == if extent < extent_count { some(units_per_extent) } else { none }
  }

  var ranks = List<Rank>.filled_by(2 * extent_count, node => {
    units_per_extent * turn_count + 2 * extent_count - 1 - node
  })

  for node in reverse 1..extent_count { ranks[node] = max(ranks[2 * node], ranks[2 * node + 1]) }

  Spares { ranks, first_leaf: extent_count, next_turn: extent_count, size: extent_count }
}

// Returns the extent with the most room, and that room. Of equals, it's the last that was added.
pub fn Spares.roomiest(self) -> (Size, Int)? {
  claim never panics
  claim if result is some((extent, room)) {
    @room_in(extent) == room
      and @size > 0
      and every other: Size { (@room_in(other) else 0) <= room }
  } else {
    every extent: Size { not @has(extent) }
  }

  prove every node in 1..@ranks.size { @ranks[node] <= @ranks[1] }
  highest = @ranks[1]
  if highest == not_spare { return none }
  var node = 1
  while node < @first_leaf {
    invariant 1 <= node < @ranks.size and @ranks[node] == highest

    node = 2 * node + Int(@ranks[2 * node] != highest)
  }

  (node - @first_leaf, highest / turn_count)
}

pub fn Spares.add(edit self, extent: Size, room: Int) {
  proved require extent < @extent_count(), 0 <= room <= units_per_extent
  claim never panics
  claim @differs_only_at(old self, extent) and @room_in(extent) == room

  @set_rank(extent, room * turn_count + @next_turn)
  @next_turn = (@next_turn + 1) % turn_count
}

// Records an extent's new room, if it's one of these.
pub fn Spares.update(edit self, extent: Size, room: Int) {
  proved require extent < @extent_count(), 0 <= room <= units_per_extent
  claim never panics
  claim @differs_only_at(old self, extent)
  claim @room_in(extent) == if (old self).has(extent) { some(room) } else { none }

  rank = @ranks[@first_leaf + extent]
  if rank != not_spare { @set_rank(extent, room * turn_count + rank % turn_count) }
}

pub fn Spares.remove(edit self, extent: Size) {
  proved require extent < @extent_count()
  claim never panics
  claim @differs_only_at(old self, extent) and not @has(extent)

  @set_rank(extent, not_spare)
}

fn Spares.set_rank(edit self, extent: Size, rank: Rank) {
  proved require extent < @first_leaf
  claim never panics
  claim @differs_only_at(old self, extent) and @ranks[@first_leaf + extent] == rank

  var node = @first_leaf + extent, highest = rank
  @size += Int(rank != not_spare) - Int(@ranks[node] != not_spare)
  @ranks[node] = rank
  spec leaves = @ranks[@first_leaf..]
  while node > 1 {
    invariant node < @ranks.size and @ranks[node] == highest and @ranks[@first_leaf..] == leaves
    invariant every other in 1..@first_leaf { other == node / 2 or is_highest_below(@ranks, other) }

    sibling = node ^ 1
    highest = max(highest, @ranks[sibling])
    node /= 2
    if @ranks[node] == highest { return }
    @ranks[node] = highest
  }
}

// The rest of this file is only for proofs.

pub spec fn Spares.extent_count(self) -> Int { @first_leaf }

// The room that it has on record for an extent, or none if that isn't one of these.
pub spec fn Spares.room_in(self, extent: Size) -> Int? {
  rank = @ranks.get(@first_leaf + extent) else not_spare
  if rank == not_spare { none } else { rank / turn_count }
}

pub spec fn Spares.has(self, extent: Size) -> Bool { @room_in(extent) is not none }

pub spec fn Spares.has_no_room_for(self, count: Int) -> Bool {
  every extent: Size { (@room_in(extent) else 0) < count }
}

pub spec fn Spares.differs_only_at(self, before: Spares, extent: Size) -> Bool {
  @first_leaf == before.first_leaf
    and every other: Size { other == extent or @room_in(other) == before.room_in(other) }
}

spec fn is_highest_below(ranks: [Rank], node: Int) -> Bool {
  1 <= node
    and 2 * node + 1 < ranks.size
    and ranks[node] == max(ranks[2 * node], ranks[2 * node + 1])
}
