fn at(elapsed: Duration) -> MonotonicTime { MonotonicTime.distant_past() + elapsed }

fn ends(capacity: Capacity) -> (Link, Link) {
  (Link.new(:sender, 7, Timing {}, capacity), Link.new(:relay, 7, Timing {}, capacity))
}

fn Link.say(edit self, word: Str) { @queue(:block, (edit body) => body.extend(word)) }

fn Link.due(edit self, elapsed: Duration) -> List<List<u8>> {
  var due = List<List<u8>>(), out = List<u8>()
  while @next_packet(Lives {}, at(elapsed), edit out) { due.push(out) }
  due
}

// Returns the packet's body if it's new.
fn Link.hear(edit self, bytes: [u8], elapsed: Duration) -> Text? {
  packet = packets.parse(bytes)
  @check(packet)
  is_new = @is_new(packet)
  @accept(packet, at(elapsed))
  if is_new { packet.body.utf8_lossy() } else { none }
}

test "packets count once each, in any order" {
  var (near, far) = ends(4)
  for word in ["a", "b"] { near.say(word) }
  sent = near.due(0s)
  expect far.hear(sent[1], 0s) == "b" and far.hear(sent[1], 0s) is none
  expect far.hear(sent[0], 0s) == "a" and far.hear(sent[0], 0s) is none
}

test "only the lost packet is sent again, until it's confirmed" {
  var (near, far) = ends(4)
  for word in ["a", "b", "c"] { near.say(word) }
  sent = near.due(0s)
  for arrived in [0, 2] { _ = far.hear(sent[arrived], 0s) }
  expect far.due(249ms) == []
  receipts = far.due(250ms)
  expect receipts.size == 1 and near.hear(receipts[0], 1s) is none

  expect near.due(1999ms) == [] and near.due(2s) == [sent[1]]
  expect near.due(3s) == [] and near.due(4s) == [sent[1]]
  expect far.hear(sent[1], 4s) == "b" and not near.is_settled()
  _ = near.hear(far.due(5s)[0], 5s)
  expect near.is_settled() and near.due(1h) == []
}

test "a lost receipt is made up for when the packet is repeated" {
  var (near, far) = ends(1)
  near.say("a")
  _ = far.hear(near.due(0s)[0], 0s)
  expect far.due(1s).size == 1 and not near.has_room()
  _ = far.hear(near.due(2s)[0], 2s)
  _ = near.hear(far.due(3s)[0], 3s)
  expect near.has_room()
}

test "a header that the other end couldn't have sent is refused" {
  var (near, far) = ends(4)
  expect far.hear([2, 8, 0, 0, 0], 0s) fails :misaddressed
  expect near.hear([2, 7, 0, 0, 0], 0s) fails :misaddressed
  expect far.hear([2, 7, 1, 0, 0], 0s) fails :misnumbered
  expect far.hear([2, 7, 0, 2, 0], 0s) fails :misnumbered
  expect far.hear([2, 7, 0, 0, 64], 0s) fails :misnumbered
  expect far.hear([2, 7, 0, 0, 63], 0s) == ""
}
