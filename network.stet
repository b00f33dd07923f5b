// Proves that the two sides' accounts agree, which rules 1 and 2 rest on. Users can't import this.
//
// A Network is a real Relay and one real Sender, and has a method for each thing that can happen to
// them. Every packet that's transmitted is kept for good, and may be delivered at any time, again
// and again, or never. The relay's other senders may send anything at all under their own ids.
import ./extents
import ./layout { Layout, units_per_extent }
import ./ledger
import ./packets { SenderId }
import ./refusals { BadPacket, Unplaced }
import ./region { Block }
import ./relay { Relay }
import ./sender { Sender }
import ./timing { Timing }

pub unique type Network {
  id: SenderId,
  relay: Relay,
  sender: Sender,
  pub readonly to_relay: List<List<u8>> = [],
  pub readonly to_sender: List<List<u8>> = [],
}
  claim @sender.id() == @id and @sender.layout() == @relay.layout()

  // Neither side hears anything that the other didn't say.
  claim every bytes in @to_relay { @sender.ledger().may_send(@id, bytes) }
  claim every bytes in @to_sender { @relay.ledger_for(@id).may_send(@id, bytes) }
  claim @relay.ledger_for(@id).has_only_heard(@sender.ledger())
  claim @sender.ledger().has_only_heard(@relay.ledger_for(@id))

// How many packets would hand a unit over, in either direction, but haven't been accepted yet.
spec fn Network.in_flight(self, unit: Int) -> Int {
  unit_size = @relay.layout().unit_size
  ledger.in_flight(@sender.ledger(), @relay.ledger_for(@id), unit, unit_size)
    + ledger.in_flight(@relay.ledger_for(@id), @sender.ledger(), unit, unit_size)
}

// A unit that the relay counts as the sender's to use is in just one place: with the sender, or in
// one packet. Any other unit is in neither.
pub proof fn accounts_agree(network: Network, unit: Int) {
  spec id = network.id
  claim Int(network.relay.lends(id, unit))
    == Int(network.sender.has(unit)) + network.in_flight(unit)

  // Each side's account follows its own ledger, and the two ledgers differ by what's in flight.
  unit_size = network.relay.layout().unit_size
  relay.balances(network.relay, id, unit)
  sender.balances(network.sender, unit)
  ledger.balances_add_up(network.sender.ledger(), network.relay.ledger_for(id), unit, unit_size)
}

pub fn Network.new(id: SenderId, layout: Layout, timing: Timing, sender_timing: Timing) -> Network {
  Network { id, relay: Relay.new(layout, timing), sender: Sender.new(id, layout, sender_timing) }
}

pub fn Network.place(edit self, bytes: [u8]) -> Size fails Unplaced {
  // Rule 1. The sender chooses only bytes of its own extents that the relay doesn't hold, and that
  // no block is on its way to.
  claim if succeeds {
    every at in result..result + max(bytes.size, 1) {
      not @relay.holds(at)
        and @relay.is_owner(@id, at / @relay.layout().unit_size / units_per_extent)
        and (old self).in_flight(at / @relay.layout().unit_size) == 0
    }
  }

  prove every unit: Int {
    if @sender.has(unit) { @relay.lends(@id, unit) and @in_flight(unit) == 0 }
  } by {
    accounts_agree(self, unit)
  }

  @sender.place(bytes)
}

// Rule 2. While the sender has any unit of an extent, or a packet is on its way with one, the
// extent is still the sender's.
pub proof fn extents_stay_until_given_up(network: Network, unit: Int) {
  require network.sender.has(unit) or network.in_flight(unit) > 0
  claim network.relay.is_owner(network.id, unit / units_per_extent)

  accounts_agree(network, unit)
}

pub fn Network.ask_for_room(edit self) { @sender.ask_for_room() }

pub fn Network.admit(edit self, id: SenderId) { @relay.admit(id) }

pub fn Network.free(edit self, take block: Block, now: MonotonicTime) {
  proved require @relay.has(block)
  claim never panics

  _ = @relay.read(block)  // The claim covers reading it too.
  @relay.free(block, now)
}

pub fn Network.transmit_from_sender(edit self, now: MonotonicTime, edit packet: List<u8>) {
  if @sender.next_packet(now, edit packet) { @to_relay.push(packet) }
}

pub fn Network.transmit_from_relay(edit self, now: MonotonicTime, edit packet: List<u8>) {
  if @relay.next_packet(now, edit packet) == @id { @to_sender.push(packet) }
}

// `which` picks any packet that has ever been transmitted.
pub fn Network.deliver_to_sender(edit self, which: Size, now: MonotonicTime) fails BadPacket {
  @sender.receive(@to_sender[which], now)
}

pub fn Network.deliver_to_relay(edit self, which: Size, now: MonotonicTime) -> Block?
    fails BadPacket {
  @relay.receive(@to_relay[which], now)
}

// The link has to keep one sender from using another's id, as this does.
pub fn Network.deliver_from_neighbor(edit self, bytes: [u8], now: MonotonicTime) -> Block?
    fails BadPacket {
  claim every extent: Int {
    not (old @relay).is_owner(@id, extent) or @relay.is_owner(@id, extent)
  }

  if extents.sender_of(bytes) == @id { fail :misaddressed }
  @relay.receive(bytes, now)
}
