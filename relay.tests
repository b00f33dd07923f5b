import ./packets { Kind }
import ./sender { Sender }

// A relay and its senders, whose packets move only when a test says so. Extents have 640 bytes.
type Mesh { relay: Relay, senders: List<Sender>, now: MonotonicTime }

fn Mesh.new(extent_count: Int, sender_count: u32) -> Mesh {
  layout = Layout { extent_count, unit_size: 10 }
  var relay = Relay.new(layout)
  for id in 0..sender_count { relay.admit(id) }
  senders = List.filled_by(sender_count, id => Sender.new(u32(id), layout))
  Mesh { relay, senders, now: MonotonicTime.distant_past() }
}

// Carries a sender's packets to the relay, and returns the blocks that they bring.
fn Mesh.upload(edit self, id: SenderId) -> List<Block> {
  var blocks = List<Block>(), bytes = List<u8>()
  while @senders[id].next_packet(@now, edit bytes) {
    if take @relay.receive(bytes, @now) is some(block) { blocks.push(block) }
  }

  blocks
}

data Notice { to: SenderId, kind: Kind, body: List<u8> }

// Carries the relay's packets to the senders that can hear it, and returns all but the receipts.
fn Mesh.download(edit self, deaf: SenderId? = none) -> ignorable List<Notice> {
  var notices = List<Notice>(), bytes = List<u8>()
  while @relay.next_packet(@now, edit bytes) is some(to) {
    if to != deaf { @senders[to].receive(bytes, @now) }
    packet = packets.parse(bytes)
    if packet.kind.is_numbered {
      notices.push(Notice { to, kind: packet.kind, body: packet.body })
    }
  }

  notices
}

fn Mesh.ask(edit self, id: SenderId) -> ignorable List<Notice> {
  @senders[id].ask_for_room()
  _ = @upload(id)
  @download()
}

fn Mesh.owners(self) -> Text {
  var owners = ""
  for extent in 0..@relay.region.extents.size {
    owners.add(if @relay.owner_of(extent) is some(id) { "{id}" } else { "." })
  }

  owners
}

test "each grant doubles a sender's extents, but leaves half of the rest" {
  var mesh = Mesh.new(10, 2)
  for owners in ["0.........", "00........", "0000......", "0000000..."] {
    mesh.ask(0)
    expect mesh.owners() == owners
  }

  mesh.ask(1)
  expect mesh.owners() == "00000001.."
  expect mesh.senders[0].free_bytes() == 7 * 640 and mesh.senders[1].free_bytes() == 640
}

test "blocks that are freed together come back as one range, after a delay" {
  var mesh = Mesh.new(2, 1)
  for _ in 0..2 { mesh.ask(0) }
  for _ in 0..10 { mesh.senders[0].place("x".repeat(80)) }
  var blocks = mesh.upload(0)
  expect blocks.size == 10 and mesh.relay.read(blocks[9]) == "x".repeat(80).bytes

  while take blocks.pop() is some(block) { mesh.relay.free(block, mesh.now) }
  mesh.now += 249ms
  expect mesh.download() == [] and mesh.senders[0].free_bytes() == 480
  mesh.now += 1ms
  expect mesh.download() == [Notice { to: 0, kind: :freed, body: [0, 80] }]
  expect mesh.senders[0].free_bytes() == 1280
}

test "scattered blocks come back in notices of at most 32 ranges" {
  var mesh = Mesh.new(2, 1), blocks = List<Block>()
  for _ in 0..2 { mesh.ask(0) }
  for _ in 0..4 {
    for _ in 0..32 { mesh.senders[0].place("x") }
    blocks.append(mesh.upload(0))
    mesh.now += 1s
    mesh.download()
  }

  for block in take blocks {
    if block.offset % 20 == 0 { mesh.relay.free(block, mesh.now) }
  }

  mesh.now += 1s
  expect mesh.download().map(notice => notice.body.size) == [64, 64]
  expect mesh.senders[0].free_bytes() == 640
}

test "a sender that's out of reach gets eight notices, and the rest merge" {
  var mesh = Mesh.new(1, 1)
  mesh.ask(0)
  for _ in 0..20 { mesh.senders[0].place("x") }
  for block in take mesh.upload(0) {
    mesh.relay.free(block, mesh.now)
    mesh.now += 2s
    expect mesh.download(deaf: 0).size <= 8
  }

  mesh.now += 2s
  expect mesh.download().size == 8
  mesh.now += 1s
  _ = mesh.upload(0)
  expect mesh.download() == [Notice { to: 0, kind: :freed, body: [8, 12] }]
}

test "a late repeat of a block doesn't overwrite the next one in its place" {
  var mesh = Mesh.new(1, 1), first = List<u8>()
  mesh.ask(0)
  mesh.senders[0].place("first")
  expect mesh.senders[0].next_packet(mesh.now, edit first)
  mesh.relay.free(try mesh.relay.receive(first, mesh.now), mesh.now)
  mesh.now += 1s
  mesh.download()
  expect mesh.relay.receive(first, mesh.now) is none

  expect mesh.senders[0].place("second") == 0
  blocks = mesh.upload(0)
  expect mesh.relay.receive(first, mesh.now) is none
  expect mesh.relay.read(blocks[0]) == "second".bytes
}

test "only a sender that was admitted is heard, and an id is admitted once" {
  var mesh = Mesh.new(1, 1)
  request: List<u8> = [2, 9, 0, 0, 0, 1, 10, 1, 1]
  expect mesh.relay.receive(request, mesh.now) fails :misaddressed
  expect mesh.relay.admit(9) and not mesh.relay.admit(9)
  expect mesh.relay.receive(request, mesh.now) is none and mesh.owners() == "9"
}

// Lets time pass, with every packet getting through but those for `deaf`. Blocks are never freed.
fn Mesh.run(edit self, seconds: Int, deaf: SenderId? = none) {
  for _ in 0..seconds {
    @now += 1s
    @download(deaf)
    for id in 0..@senders.size { _ = @upload(u32(id)) }
  }
}

test "an idle extent goes to a neighbor, but only once its sender confirms" {
  var mesh = Mesh.new(1, 2)
  mesh.ask(0)
  mesh.run(60)
  expect mesh.ask(1) == [Notice { to: 0, kind: :recalled, body: [0, 64] }]
  expect mesh.owners() == "0" and mesh.senders[0].free_bytes() == 0

  _ = mesh.upload(0)
  expect mesh.download() == [Notice { to: 1, kind: :granted, body: [0, 64] }]
  expect mesh.owners() == "1" and mesh.relay.peers[0].recall_count == 0
}

test "a sender that never hears the recall keeps its extent" {
  var mesh = Mesh.new(1, 2)
  mesh.ask(0)
  mesh.senders[1].ask_for_room()
  mesh.run(3600, deaf: 0)
  expect mesh.owners() == "0" and mesh.senders[1].free_bytes() == 0
  mesh.run(3)
  expect mesh.owners() == "1"
}

test "an extent isn't idle until it has been empty for a while" {
  var mesh = Mesh.new(2, 3)
  for id in 0..2 { mesh.ask(u32(id)) }
  for id in 0..2 { mesh.senders[id].place("x") }
  var blocks = mesh.upload(0)
  mesh.run(8)
  mesh.relay.free(try blocks.pop(), mesh.now)
  mesh.run(9)
  expect mesh.ask(2) == []
  mesh.run(3)
  expect mesh.owners() == "21"
}

test "a block that crosses a recall is kept, and its extent moves once it has arrived" {
  var mesh = Mesh.new(1, 2)
  mesh.ask(0)
  mesh.run(60)
  mesh.senders[0].place("crossing")
  expect mesh.ask(1).map(notice => notice.kind) == [:recalled]
  var blocks = mesh.upload(0)
  expect mesh.owners() == "0"
  mesh.run(2)
  expect mesh.owners() == "1" and mesh.relay.read(blocks[0]) == "crossing".bytes
  expect mesh.senders[1].free_bytes() == 630

  mesh.relay.free(try blocks.pop(), mesh.now)
  mesh.run(1)
  expect mesh.senders[1].free_bytes() == 640
}

test "a sender that's out of reach doesn't hold up recalls from others" {
  var mesh = Mesh.new(5, 3)
  for id in [0, 0, 0, 1] { mesh.ask(u32(id)) }
  expect mesh.owners() == "00001"
  mesh.run(60)
  mesh.senders[2].ask_for_room()
  mesh.run(12, deaf: 0)
  expect mesh.owners() == "00002"
}

test "nothing is recalled for a sender with an idle extent of its own" {
  var mesh = Mesh.new(2, 2)
  for id in 0..2 { mesh.ask(u32(id)) }
  mesh.run(60)
  mesh.ask(1)
  mesh.run(60)
  expect mesh.owners() == "01"
}

test "a sender with an idle extent is turned down once, and is served when it asks again" {
  var mesh = Mesh.new(2, 2)
  for id in 0..2 { mesh.ask(u32(id)) }
  mesh.run(60)
  expect mesh.ask(1) == [Notice { to: 1, kind: :granted, body: [] }]
  mesh.run(2)
  expect mesh.relay.waiting == [] and mesh.download() == []

  mesh.senders[1].place("x".repeat(640))
  mesh.run(3)
  expect mesh.owners() == "11"
}

test "an idle extent doesn't go back to a sender that asked for room long ago" {
  var mesh = Mesh.new(16, 17)
  for id in 0..u32(16) { mesh.ask(id) }

  // One large block leaves each sender low on room, so it asks for more, and none is spare.
  for id in 0..u32(16) {
    mesh.senders[id].place("x".repeat(500))
    for block in take mesh.upload(id) { mesh.relay.free(block, mesh.now) }
  }

  mesh.run(3600)
  mesh.ask(16)
  mesh.run(2)
  expect mesh.senders[16].free_bytes() == 640
}

// Each sender places all the blocks it can, and the relay holds each for three seconds, so no
// extent is ever idle. Returns how many arrived from each.
fn Mesh.saturate(
  edit self,
  seconds: Int,
  edit held: Deque<List<Block>>,
  deaf: SenderId? = none,
) -> List<Int> {
  var counts = List.filled(@senders.size, 0)
  for _ in 0..seconds {
    @now += 1s
    @download(deaf)
    var arrived = List<Block>()
    for id in 0..@senders.size {
      if u32(id) == deaf { continue }
      loop {
        @senders[id].place("x".repeat(200)) catch _ { break }
      }

      blocks = @upload(u32(id))
      counts[id] += blocks.size
      arrived.append(blocks)
    }

    held.push_back(arrived)
    if held.size > 3 and take held.pop_front() is some(blocks) {
      for block in take blocks { @relay.free(block, @now) }
    }
  }

  counts
}

fn Mesh.extents_of(self, id: Str) -> Int { @owners().count(id) }

test "a busy sender can't shut out a newcomer, and their shares then settle" {
  var mesh = Mesh.new(7, 2), held = Deque<List<Block>>()
  _ = mesh.saturate(30, edit held, deaf: 1)
  expect mesh.owners() == "0000000"
  expect mesh.saturate(10, edit held)[1] == 0
  expect mesh.saturate(10, edit held)[1] > 0

  _ = mesh.saturate(60, edit held)
  settled = mesh.owners()
  expect mesh.extents_of("0") == 4 and mesh.extents_of("1") == 3
  for _ in 0..100 {
    _ = mesh.saturate(1, edit held)
    expect mesh.owners() == settled
  }
}

test "busy senders take turns when they outnumber the extents" {
  var mesh = Mesh.new(2, 5), held = Deque<List<Block>>()
  for _ in 0..5 { expect mesh.saturate(60, edit held).all(count => count > 0) }
}

test "the idle extents of a sender that's out of reach don't delay sharing" {
  var mesh = Mesh.new(20, 3), held = Deque<List<Block>>()
  for _ in 0..5 { mesh.ask(0) }
  for _ in 0..5 { mesh.ask(1) }
  expect mesh.extents_of("0") == 14 and mesh.extents_of("1") == 6
  expect mesh.saturate(30, edit held, deaf: 0)[2] > 0
}

test "when recalls of idle extents go unanswered, one that's in use is recalled" {
  var mesh = Mesh.new(6, 3)
  for id in [1, 0, 0, 0, 0] { mesh.ask(u32(id)) }
  expect mesh.owners() == "100000"
  mesh.senders[1].place("x")
  _kept = mesh.upload(1)
  mesh.run(60)
  mesh.senders[2].ask_for_room()
  mesh.run(12, deaf: 0)
  expect mesh.owners() == "200000"
}

test "one waiting sender doesn't get every extent recalled while their blocks are held" {
  var mesh = Mesh.new(4, 2), kept = List<Block>()
  for _ in 0..4 { mesh.ask(0) }
  for _ in 0..4 {
    for size in [10, 630] { mesh.senders[0].place("x".repeat(size)) }
  }

  // The relay keeps one small block in each extent.
  for block in take mesh.upload(0) {
    if block.size == 10 { kept.push(block) } else { mesh.relay.free(block, mesh.now) }
  }

  expect mesh.senders[1].place("x".repeat(640)) fails :no_room
  mesh.run(600)
  expect mesh.owners() == "..00" and mesh.senders[0].free_bytes() == 2 * 630

  for block in take kept { mesh.relay.free(block, mesh.now) }
  mesh.run(2)
  expect mesh.senders[1].free_bytes() == 640
}

test "a grant, a recall or a confirmation of over 32 extents is split into notices" {
  var mesh = Mesh.new(300, 2)
  for _ in 0..8 { mesh.ask(0) }
  for _ in 0..7 { mesh.ask(1) }
  expect mesh.ask(1).map(notice => notice.kind) == [:granted, :granted]
  while mesh.owners().has('.') { mesh.ask(0) }
  expect mesh.extents_of("0") == 182 and mesh.extents_of("1") == 118

  // The second sender fills its extents, while the first one's stand idle.
  for _ in 0..118 {
    mesh.senders[1].place("x".repeat(640))
    mesh.run(1)
  }

  // Once it has no idle extent left, 118 are recalled for it. It gets half of the first 32 that are
  // confirmed, and since it places nothing more, the rest stay spare.
  mesh.run(5)
  expect mesh.extents_of("0") == 182 - 118 and mesh.extents_of("1") == 118 + 16
  expect mesh.senders[0].free_bytes() == 64 * 640 and mesh.senders[1].free_bytes() == 16 * 640
}

test "a revision asks for nothing, and a late one doesn't undo a newer request" {
  var mesh = Mesh.new(1, 1)
  _ = mesh.relay.receive([9, 0, 0, 0, 0, 1, 10, 3, 3], mesh.now)
  expect mesh.owners() == "."
  _ = mesh.relay.receive([2, 0, 0, 0, 2, 1, 10, 5, 64], mesh.now)
  _ = mesh.relay.receive([9, 0, 0, 0, 1, 1, 10, 4, 4], mesh.now)
  expect mesh.owners() == "0" and mesh.relay.peers[0].need == Need { least: 5, most: 64 }
  expect mesh.relay.receive([9, 0, 0, 0, 3, 1, 11, 4, 4], mesh.now) fails :wrong_layout
}

// Sender 0 forges a request, and once its neighbor has asked too, a confirmation.
fn Mesh.forge_a_turn(edit self, turn: u8) {
  _ = @relay.receive([2, 0, 0, 0, 2 * turn, 1, 10, 1, 1], @now)
  @run(20, deaf: 0)
  expect @owners() == "0"
  @senders[1].ask_for_room()
  @run(20, deaf: 0)
  _ = @relay.receive([3, 0, 0, 0, 2 * turn + 1, 0, 64], @now)
  @run(20, deaf: 0)
  expect @owners() == "1"
}

// If it could, its next grant would join the last one in the queue, and a notice that names an
// extent twice can't be written.
test "a forger can't give up an extent while the recall waits for room on the link" {
  var mesh = Mesh.new(1, 2)
  for turn in 0..u8(4) { mesh.forge_a_turn(turn) }
  expect mesh.forge_a_turn(4) fails :not_recalled

  // One receipt makes room for the grant, and the next for the recall.
  for (confirmed, kind) in [(u8(1), Kind.granted), (8, :recalled)] {
    mesh.run(2, deaf: 0)
    expect mesh.relay.receive([3, 0, 0, 0, 9, 0, 64], mesh.now) fails :not_recalled
    _ = mesh.relay.receive([0, 0, confirmed, 0], mesh.now)
    expect mesh.download(deaf: 0).map(notice => notice.kind) == [kind]
  }

  _ = mesh.relay.receive([3, 0, 0, 0, 9, 0, 64], mesh.now)
  expect mesh.owners() == "1"
}

test "the relay keeps no more after many restarts than after one" {
  var mesh = Mesh.new(4, 1)
  for life in 1..u32(300) {
    mesh.senders[0] = Sender.new(0, mesh.relay.region.layout, life: life)
    for _ in 0..4 { mesh.ask(0) }
    expect mesh.owners() == "0000" and mesh.relay.waiting.size <= 1
    expect mesh.relay.peers.size == 1 and mesh.relay.owners.size == 1 and mesh.relay.spare.size == 0
  }
}
