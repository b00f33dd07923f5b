// A simulated radio channel that loses, repeats and reorders packets. The same seed always gives
// the same run.

pub module

import random

pub type Percent = Int where 0 <= it <= 100
pub type Lag = Duration where it >= 0s

// Each packet takes `latency` and up to `jitter` more, so packets sent closer together than the
// jitter can change places. A repeat is lost and delayed independently of the original.
pub data Conditions {
  loss: Percent = 0,
  repetition: Percent = 0,
  latency: Lag = 300ms,
  jitter: Lag = 0s,
}

// Packets that arrive at the same time keep their order.
type Flight { arrives_at: MonotonicTime, serial: Int, packet: List<u8> }

// It carries packets in one direction.
pub type Channel {
  pub conditions: Conditions,
  pub readonly packets_sent: Int = 0,
  pub readonly bytes_sent: Int = 0,
  rng: random.Rng,
  flights: Heap<Flight> = Heap(),
}

pub fn Channel.new(conditions: Conditions, seed: Int) -> Channel {
  Channel { conditions, rng: random.new(seed) }
}

pub fn Channel.send(edit self, packet: [u8], now: MonotonicTime) {
  @packets_sent += 1
  @bytes_sent += packet.size
  copies = if @rng.below(100) < @conditions.repetition { 2 } else { 1 }
  for _ in 0..copies {
    if @rng.below(100) < @conditions.loss { continue }
    arrives_at = now + @conditions.latency + @rng.below(@conditions.jitter.micros() + 1) * 1us
    @flights.push(Flight { arrives_at, serial: @packets_sent, packet: copy packet }, is_earlier)
  }
}

// Returns a packet that has arrived by now, if there is one.
pub fn Channel.receive(edit self, now: MonotonicTime) -> List<u8>? {
  if (try @flights.peek()).arrives_at > now { return none }
  (try @flights.pop(is_earlier)).packet
}

fn is_earlier(a: Flight, b: Flight) -> Bool { (a.arrives_at, a.serial) < (b.arrives_at, b.serial) }
