// Proves that the two sides' accounts agree, which rules 1 and 2 rest on. Users can't import this.
//
// A Network is a real Relay and one real Sender, and has a method for each thing that can happen to
// them. Every packet that's transmitted is kept for good, and may be delivered at any time, again
// and again, or never. The relay's other senders may send anything at all under their own ids.
// Either side may be replaced by one with a higher life, and the sender may leave.
import ./extents
import ./layout { Layout, units_per_extent }
import ./ledger { Ledger }
import ./packets { Life, SenderId }
import ./peer { Cap }
import ./refusals { BadPacket, Unplaced }
import ./region { Block }
import ./relay { Relay }
import ./sender { Sender }
import ./timing { Timing }

pub unique type Network {
  id: SenderId,
  layout: Layout,
  relay: Relay,
  sender: Sender,
  pub readonly to_relay: List<List<u8>> = [],
  pub readonly to_sender: List<List<u8>> = [],
}
  claim @sender.id() == @id and @sender.layout() == @layout and @relay.layout() == @layout

  // Neither side knows of a life that hasn't begun.
  claim @relay.latest_life_of(@id) <= @life() and (@sender.lives().relay else 0) <= @relay.life()

  // What's on the air is from lives that have ended, or else it's what the running ones said.
  claim every bytes in @to_relay { @may_be_from_sender(bytes) }
  claim every bytes in @to_sender { @may_be_from_relay(bytes) }

  // Neither side hears anything that the other didn't say.
  claim @relay_ledger().has_only_heard(@sender.ledger())
  claim if @has_left() { @sender.has_said_farewell() }
  claim every message in @relay_ledger().heard { message.kind != :farewell or @has_left() }
  claim if @is_paired() {
    @sender.ledger().has_only_heard(@relay_ledger()) and every number: Size {
      not @sender.is_confirmed(number) or @relay_ledger().has_heard(number)
    }
  }

// The sender's running life.
spec fn Network.life(self) -> Life { @sender.lives().sender }

// Whether the sender is active or leaving, and doesn't belong to an earlier relay.
spec fn Network.is_paired(self) -> Bool { @sender.belongs_to(@relay.life()) }

// Whether the relay has accepted a packet from the sender's running life, or that life is 0.
spec fn Network.is_known(self) -> Bool { @relay.standing_of(@id).life == @life() }

// Whether the relay has accepted that life's farewell.
spec fn Network.has_left(self) -> Bool { @is_known() and @relay.standing_of(@id).has_left }

spec fn Network.relay_ledger(self) -> Ledger { @relay.standing_of(@id).ledger_for(@life()) }

spec fn Network.may_be_from_sender(self, bytes: [u8]) -> Bool {
  if packets.parse(bytes) returns packet {
    packet.sender == @id
      and packet.lives.sender <= @life()
      and (packet.lives.sender < @life() or @sender.ledger().may_send(@id, bytes))
  }
}

spec fn Network.may_be_from_relay(self, bytes: [u8]) -> Bool {
  if packets.parse(bytes) returns packet {
    packet.lives.sender <= @life()
      and packet.lives.relay is some(life)
      and life <= @relay.life()
      and (packet.lives.sender < @life()
        or life < @relay.life()
        or @relay_ledger().may_send(@id, bytes))
  }
}

// How many packets would hand a unit over, in either direction, but haven't been accepted yet.
spec fn Network.in_flight(self, unit: Int) -> Int {
  unit_size = @relay.layout().unit_size
  ledger.in_flight(@sender.ledger(), @relay_ledger(), unit, unit_size)
    + ledger.in_flight(@relay_ledger(), @sender.ledger(), unit, unit_size)
}

// A unit that the relay counts as the sender's to use is in just one place: with its running life,
// or in one packet. Any other unit is in neither. A life that isn't known yet has none.
pub proof fn accounts_agree(network: Network, unit: Int) {
  require network.is_paired() and not network.has_left()

  spec id = network.id
  claim Int(network.is_known() and network.relay.lends(id, unit))
    == Int(network.sender.has(unit)) + network.in_flight(unit)

  // Each side's account follows its own ledger, and the two ledgers differ by what's in flight.
  unit_size = network.relay.layout().unit_size
  relay.balances(network.relay, id, unit)
  sender.balances(network.sender, unit)
  ledger.balances_add_up(network.sender.ledger(), network.relay_ledger(), unit, unit_size)
}

pub fn Network.new(id: SenderId, layout: Layout, timing: Timing, sender_timing: Timing) -> Network {
  Network {
    id,
    layout,
    relay: Relay.new(layout, timing),
    sender: Sender.new(id, layout, sender_timing),
  }
}

pub fn Network.place(edit self, bytes: [u8]) -> Size fails Unplaced {
  // Rule 1. The sender chooses only bytes of its own extents that the relay doesn't hold, and that
  // no block is on its way to. If it belongs to an earlier relay, this one ignores its blocks.
  claim if succeeds and (old self).is_paired() {
    every at in result..result + max(bytes.size, 1) {
      not @relay.holds(at)
        and @relay.is_owner(@id, at / @relay.layout().unit_size / units_per_extent)
        and (old self).in_flight(at / @relay.layout().unit_size) == 0
    }
  }

  prove every unit: Int {
    if @is_paired() and not @has_left() and @sender.has(unit) {
      @relay.lends(@id, unit) and @in_flight(unit) == 0
    }
  } by {
    accounts_agree(self, unit)
  }

  @sender.place(bytes)
}

// Rule 2. While the sender has any unit of an extent, or a packet is on its way with one, the
// extent is still the sender's, until the relay accepts its farewell.
pub proof fn extents_stay_until_given_up(network: Network, unit: Int) {
  require network.is_paired() and not network.has_left()
  require network.sender.has(unit) or network.in_flight(unit) > 0
  claim network.relay.is_owner(network.id, unit / units_per_extent)

  accounts_agree(network, unit)
}

// Rules 2 and 11. By then it can place no more, and the relay has had every block that it placed.
// It's left with nothing.
pub proof fn leaving_loses_nothing(network: Network) {
  require network.has_left()
  claim network.sender.state() != :active and network.relay.has_nothing_for(network.id)
  claim if network.is_paired() {
    every message in network.sender.ledger().said {
      message.kind != :block or network.relay_ledger().heard.has(message)
    }
  }

  relay.balances(network.relay, network.id, 0)
  sender.balances(network.sender, 0)
}

pub fn Network.leave(edit self) { @sender.leave() }

pub fn Network.restart_sender(edit self, life: Life, timing: Timing) {
  proved require life > @life()

  @sender = Sender.new(@id, @layout, timing, life)
}

pub fn Network.restart_relay(edit self, life: Life, timing: Timing) {
  proved require life > @relay.life()

  @relay = Relay.new(@layout, timing, life)
}

pub fn Network.ask_for_room(edit self) { @sender.ask_for_room() }

pub fn Network.admit(edit self, id: SenderId) { @relay.admit(id) }

pub fn Network.set_cap(edit self, id: SenderId, cap: Cap?, now: MonotonicTime) {
  @relay.set_cap(id, cap, now)
}

pub fn Network.free(edit self, take block: Block, now: MonotonicTime) {
  proved require @relay.has(block)
  claim never panics

  _ = @relay.read(block)  // The claim covers reading it too.
  @relay.free(block, now)
}

pub fn Network.transmit_from_sender(edit self, now: MonotonicTime, edit packet: List<u8>) {
  if @sender.next_packet(now, edit packet) { @to_relay.push(packet) }
}

pub fn Network.transmit_from_relay(edit self, now: MonotonicTime, edit packet: List<u8>) {
  if @relay.next_packet(now, edit packet) == @id { @to_sender.push(packet) }
}

// `which` picks any packet that has ever been transmitted.
pub fn Network.deliver_to_sender(edit self, which: Size, now: MonotonicTime) fails BadPacket {
  // It comes to be `:left` only once the relay that it belongs to has accepted its farewell.
  claim if (old self).is_paired()
      and @sender.lives().relay == @relay.life()
      and @sender.state() == :left {
    @has_left()
  }

  bytes = @to_sender[which]
  prove @may_be_from_relay(bytes)
  @sender.receive(bytes, now)

  spec packet = packets.parse(bytes)
  prove if (old self).is_paired()
      and @sender.lives().relay == @relay.life()
      and @sender.state() == :left {
    @has_left()
  } by {
    prove packet.lives.sender == @life() and packet.lives.relay == @relay.life()
    prove @relay_ledger().may_send(@id, bytes)
    prove every number: Size {
      not @sender.is_confirmed(number)
        or (old @sender).is_confirmed(number)
        or packet.receipt.has(number)
    }

    prove every number: Size {
      not @sender.is_confirmed(number) or @relay_ledger().has_heard(number)
    }

    prove (old @sender).ledger().said.is_prefix_of(@sender.ledger().said)
    prove @relay_ledger().has_only_heard(@sender.ledger())
    prove every message in @sender.ledger().said {
      if message.kind == :farewell { @relay_ledger().has_heard(message.number) and @has_left() }
    }
  }
}

pub fn Network.deliver_to_relay(edit self, which: Size, now: MonotonicTime) -> Block?
    fails BadPacket {
  bytes = @to_relay[which]
  spec before = @relay_ledger()
  prove @may_be_from_sender(bytes)
  block = @relay.receive(bytes, now)

  // Only a packet of the running life adds to what the relay has heard from that life.
  spec packet = packets.parse(bytes)
  prove packet.sender == @id
  prove if packet.lives.sender < @life() { @relay_ledger() == before }
  prove if packet.lives.sender == @life() { @relay_ledger().has_at_most_heard(before, packet) }
  prove before.said.is_prefix_of(@relay_ledger().said)
    and before.heard.is_prefix_of(@relay_ledger().heard)
  prove @relay_ledger().has_only_heard(@sender.ledger())
  block
}

// The link has to keep one sender from using another's id, as this does.
pub fn Network.deliver_from_neighbor(edit self, bytes: [u8], now: MonotonicTime) -> Block?
    fails BadPacket {
  claim every extent: Int {
    not (old @relay).is_owner(@id, extent) or @relay.is_owner(@id, extent)
  }

  if extents.sender_of(bytes) == @id { fail :misaddressed }
  @relay.receive(bytes, now)
}
