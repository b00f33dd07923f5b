type Room = Int where 0 <= it <= 64
type Change = add(u8, Room) | update(u8, Room) | take_roomiest

// The list has each spare extent and its room, in the order that they were added.
test "it finds the same extent as a scan" (changes: List<Change>) {
  for extent_count in [1, 2, 3, 7, 8, 9, 100] {
    var spares = Spares.new(extent_count)
    var list = List<(Size, Int)>.filled_by(extent_count, i => (extent_count - 1 - i, 64))
    for change in changes.repeat(4) {
      match change {
        :add(pick, room) => {
          extent = Int(pick) % extent_count
          if list.all(((other, _)) => other != extent) {
            spares.add(extent, room)
            list.push((extent, room))
          }
        }
        :update(pick, room) => {
          extent = Int(pick) % extent_count
          spares.update(extent, room)
          if list.find_where(((other, _)) => other == extent) is some(at) { list[at].1 = room }
        }
        :take_roomiest => if spares.roomiest() is some((extent, _)) {
          spares.remove(extent)
          list.retain(((other, _)) => other != extent)
        }
      }

      most = list.map(((_, room)) => room).max()
      expect spares.roomiest() == list.last_where(((_, room)) => room == most)
      expect spares.size == list.size
    }
  }
}
