const start = MonotonicTime.distant_past()

// Sends the packets [0] to [199] at once, and returns what has arrived after a time.
fn arrivals(conditions: Conditions, elapsed: Duration) -> List<u8> {
  var channel = Channel.new(conditions, 1), arrived = List<u8>()
  for number in 0..200 { channel.send([u8(number)], start) }
  while channel.receive(start + elapsed) is some(packet) { arrived.extend(packet) }
  arrived
}

test "a clear channel delivers everything in order, after its latency" {
  expect arrivals(Conditions {}, 299ms) == []
  expect arrivals(Conditions {}, 300ms) == List.filled_by(200, number => u8(number))
}

test "it loses, repeats and reorders packets" {
  expect arrivals(Conditions { loss: 100 }, 1h) == []
  expect 130 <= arrivals(Conditions { loss: 25 }, 1h).size <= 170
  expect arrivals(Conditions { repetition: 100 }, 1h).size == 400

  shuffled = arrivals(Conditions { jitter: 1s }, 1300ms)
  expect not shuffled.is_sorted() and shuffled.sorted() == arrivals(Conditions {}, 1h)
}
