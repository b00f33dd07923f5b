// The history of one end of a link. It exists only in proofs, and takes no memory.
//
// A unit changes hands only in a numbered packet. So each side claims that its own account agrees
// with what it has said and heard, and network.stet puts the two together.
import ./layout { UnitSize }
import ./packets { Kind, Life, Packet, SenderId }
import ./ranges

// A numbered packet, without the receipt, which may differ each time that it's sent.
pub spec data Message { kind: Kind, number: Size, body: List<u8> }

pub spec fn message_in(packet: Packet) -> Message {
  Message { kind: packet.kind, number: packet.number, body: packet.body }
}

// Whether the message passes one of the region's units to the other side.
pub spec fn Message.hands_over(self, unit: Int, unit_size: UnitSize) -> Bool {
  match @kind {
    :block => {
      first = packets.block_start(@body)
      first <= unit < first + max(packets.block_bytes(@body).size.ceil_div(unit_size), 1)
    }
    :granted | :freed | :given_up => ranges.names(@body, unit)
    :request | :revision | :greeting | :farewell | :recalled | :given_up_full => false
    :sender_receipt | :relay_receipt => false
  }
}

// What one end has queued, and what it has accepted from the other.
pub spec data Ledger { said: List<Message> = [], heard: List<Message> = [] }

pub spec fn Ledger.saying(self, message: Message) -> Ledger {
  claim every unit_size: UnitSize {
    every unit: Int {
      result.balance(unit, unit_size)
        == @balance(unit, unit_size) + Int(message.hands_over(unit, unit_size))
    }
  }

  Ledger { ..self, said: @said + [message] }
}

pub spec fn Ledger.hearing(self, message: Message) -> Ledger {
  claim every unit_size: UnitSize {
    every unit: Int {
      result.balance(unit, unit_size)
        == @balance(unit, unit_size) - Int(message.hands_over(unit, unit_size))
    }
  }

  Ledger { ..self, heard: @heard + [message] }
}

pub spec fn Ledger.has_said(self, message: Message) -> Bool { @said.get(message.number) == message }

pub spec fn Ledger.has_heard(self, number: Size) -> Bool {
  any message in @heard { message.number == number }
}

// Whether the bytes can only be read as a receipt on this link, or as a packet that this end said,
// and confirm only what it has heard.
pub spec fn Ledger.may_send(self, id: SenderId, bytes: [u8]) -> Bool {
  if packets.parse(bytes) returns packet {
    packet.sender == id
      and (not packet.kind.is_numbered or @has_said(message_in(packet)))
      and every number: Size { not packet.receipt.has(number) or @has_heard(number) }
  }
}

// How many more times this end has handed a unit over than it has been handed it.
pub spec fn Ledger.balance(self, unit: Int, unit_size: UnitSize) -> Int {
  opaque

  times(@said, unit, unit_size) - times(@heard, unit, unit_size)
}

spec fn times(messages: [Message], unit: Int, unit_size: UnitSize) -> Int {
  messages.count(message => message.hands_over(unit, unit_size))
}

// Whether what it said is numbered in order, and it has accepted no number twice.
pub spec fn Ledger.is_valid(self) -> Bool {
  (every number, message in @said { message.number == number }) and are_distinct(@heard)
}

spec fn are_distinct(messages: [Message]) -> Bool {
  every j in 0..messages.size {
    every i in 0..j { messages[i].number != messages[j].number }
  }
}

pub spec fn Ledger.has_only_heard(self, other: Ledger) -> Bool {
  every message in @heard { other.has_said(message) }
}

// Whether it has taken back nothing, and has heard no more since than this packet's message.
internal spec fn Ledger.has_at_most_heard(self, before: Ledger, packet: Packet) -> Bool {
  before.said.is_prefix_of(@said)
    and (@heard == before.heard
      or (packet.kind.is_numbered and @heard == before.heard + [message_in(packet)]))
}

// Where a sender stands with the relay. The ledger is the relay's, of its link with `life`.
pub spec data Standing {
  life: Life = 0,
  latest_life: Life = 0,
  has_left: Bool = false,
  ledger: Ledger = Ledger {},
}

// The relay has said nothing to a later life, and remembers nothing of an earlier one.
pub spec fn Standing.ledger_for(self, life: Life) -> Ledger {
  if life == @life { @ledger } else { Ledger {} }
}

// How many messages that hand a unit over have been said at one end, and not heard at the other.
pub spec fn in_flight(from: Ledger, to: Ledger, unit: Int, unit_size: UnitSize) -> Int {
  claim result >= 0

  unheard(from.said, to.heard, unit, unit_size)
}

spec fn unheard(said: [Message], heard: [Message], unit: Int, unit_size: UnitSize) -> Int {
  said.count(message => message.hands_over(unit, unit_size) and not heard.has(message))
}

pub proof fn balances_add_up(a: Ledger, b: Ledger, unit: Int, unit_size: UnitSize) {
  require a.is_valid(), b.is_valid(), a.has_only_heard(b), b.has_only_heard(a)
  claim a.balance(unit, unit_size) + b.balance(unit, unit_size)
    == in_flight(a, b, unit, unit_size) + in_flight(b, a, unit, unit_size)

  // Whatever one end said has been heard once, or is still in flight.
  each_is_heard_once(a, b.heard, unit, unit_size)
  each_is_heard_once(b, a.heard, unit, unit_size)
}

proof fn each_is_heard_once(from: Ledger, heard: [Message], unit: Int, unit_size: UnitSize) {
  require from.is_valid(), are_distinct(heard), every message in heard { from.has_said(message) }
  decreases heard.size
  claim times(from.said, unit, unit_size)
    == times(heard, unit, unit_size) + unheard(from.said, heard, unit, unit_size)

  if heard.last() is some(last) {
    earlier = heard[..heard.size - 1]
    each_is_heard_once(from, earlier, unit, unit_size)
    count_differs_at(
      from.said,
      last.number,
      message => message.hands_over(unit, unit_size) and not heard.has(message),
      message => message.hands_over(unit, unit_size) and not earlier.has(message),
    )
  }
}
