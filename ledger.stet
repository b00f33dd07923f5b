// The history of one end of a link. It exists only in proofs, and takes no memory.
//
// A unit changes hands only in a numbered packet. So each side claims that its own account agrees
// with what it has said and heard, and proved.stet puts the two together.
import ./layout { UnitSize }
import ./packets { Kind, Packet, SenderId }
import ./ranges

// A numbered packet, without the receipt, which may differ each time that it's sent.
pub spec data Message { kind: Kind, number: Size, body: List<u8> }

pub spec fn message_in(packet: Packet) -> Message {
  Message { kind: packet.kind, number: packet.number, body: packet.body }
}

// Whether the message passes one of the region's units to the other side.
pub spec fn Message.hands_over(self, unit: Int, unit_size: UnitSize) -> Bool {
  match @kind {
    :block => {
      first = packets.block_start(@body)
      first <= unit < first + max(packets.block_bytes(@body).size.ceil_div(unit_size), 1)
    }
    :granted | :freed | :given_up => ranges.names(@body, unit)
    :request | :recalled | :sender_receipt | :relay_receipt => false
  }
}

// What one end has queued, and what it has accepted from the other.
pub spec data Ledger { said: List<Message> = [], heard: List<Message> = [] }

pub spec fn Ledger.saying(self, message: Message) -> Ledger {
  claim every unit_size: UnitSize {
    every unit: Int {
      result.balance(unit, unit_size)
        == @balance(unit, unit_size) + Int(message.hands_over(unit, unit_size))
    }
  }

  Ledger { ..self, said: @said + [message] }
}

pub spec fn Ledger.hearing(self, message: Message) -> Ledger {
  claim every unit_size: UnitSize {
    every unit: Int {
      result.balance(unit, unit_size)
        == @balance(unit, unit_size) - Int(message.hands_over(unit, unit_size))
    }
  }

  Ledger { ..self, heard: @heard + [message] }
}

pub spec fn Ledger.has_said(self, message: Message) -> Bool { @said.get(message.number) == message }

// Whether the bytes can only be read as a receipt on this link, or as a packet that this end said.
pub spec fn Ledger.may_send(self, id: SenderId, bytes: [u8]) -> Bool {
  if packets.parse(bytes) returns packet {
    packet.sender == id and (not packet.kind.is_numbered or @has_said(message_in(packet)))
  }
}

// How many more times this end has handed a unit over than it has been handed it.
pub spec fn Ledger.balance(self, unit: Int, unit_size: UnitSize) -> Int {
  opaque

  times(@said, unit, unit_size) - times(@heard, unit, unit_size)
}

spec fn times(messages: [Message], unit: Int, unit_size: UnitSize) -> Int {
  messages.count(message => message.hands_over(unit, unit_size))
}

// Whether no number has been accepted twice.
pub spec fn are_distinct(messages: [Message]) -> Bool {
  every j in 0..messages.size {
    every i in 0..j { messages[i].number != messages[j].number }
  }
}
