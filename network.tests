// The proofs would also hold of a network in which nothing ever got through.
test "a block makes its whole round, and a late repeat of every packet changes nothing" {
  var network = Network.new(7, Layout { extent_count: 1, unit_size: 4 }, Timing {}, Timing {})
  var now = MonotonicTime.distant_past(), packet = List<u8>()
  network.admit(7)
  network.ask_for_room()
  network.transmit_from_sender(now, edit packet)
  expect network.deliver_to_relay(0, now) is none
  network.transmit_from_relay(now, edit packet)
  network.deliver_to_sender(0, now)

  expect network.place("first") == 0
  network.transmit_from_sender(now, edit packet)
  expect network.deliver_from_neighbor(packet, now) fails :misaddressed
  network.free(try network.deliver_to_relay(1, now), now)
  now += 1s
  network.transmit_from_relay(now, edit packet)
  network.deliver_to_sender(1, now)
  expect network.place("second") == 0

  for which in 0..2 {
    expect network.deliver_to_relay(which, now) is none
    network.deliver_to_sender(which, now)
  }

  expect network.place("third") == 8
}

test "a sender restarts, is told of a new relay, and leaves in its next life" {
  var network = Network.new(7, Layout { extent_count: 1, unit_size: 4 }, Timing {}, Timing {})
  network.admit(7)
  network.restart_sender(1, Timing {})
  network.ask_for_room()
  network.exchange(0s)
  expect network.place("for the old relay") == 0

  network.restart_relay(1, Timing {})
  network.admit(7)
  network.exchange(1s)
  expect network.place("x") fails :ended

  network.restart_sender(2, Timing {})
  network.leave()
  network.exchange(2s)
  expect network.sender.state() == :left
  expect network.deliver_to_relay(0, MonotonicTime.distant_past()) fails :wrong_life
}

// Carries one packet to the relay, and one back half a second later.
fn Network.exchange(edit self, elapsed: Duration) {
  now = MonotonicTime.distant_past() + elapsed
  var packet = List<u8>()
  @transmit_from_sender(now, edit packet)
  expect @deliver_to_relay(@to_relay.size - 1, now) is none
  @transmit_from_relay(now + 500ms, edit packet)
  @deliver_to_sender(@to_sender.size - 1, now + 500ms)
}
