// Packets that no honest side would send.
import extents { Layout, Relay, Sender }
import ./by_hand { first_block, start }
import ./wire

const layout = Layout { extent_count: 4, unit_size: 2 }

// Random bytes seldom get past the header, so most forgeries have a good one, and ranges that are
// often whole extents.
type KindCode = u8 where it < 12
type Few = u8 where it < 5

type Forgery =
  | noise(List<u8>)
  | with_body(KindCode, List<u8>)
  | with_extents(KindCode, Few, Few)
  | with_unit(KindCode, u8, u8)
  | request
  | farewell

fn Forgery.bytes(self, sender: u8, number: u8) -> List<u8> {
  match self {
    :noise(bytes) => bytes
    :with_body(kind, body) => concat([[kind, sender, 0, 0, number], body])
    :with_extents(kind, first, count) => {
      concat([[kind, sender, 0, 0, number], varint(Int(first) * 64), varint(Int(count) * 64)])
    }
    :with_unit(kind, unit, size) => {
      concat([[kind, sender, 0, 0, number], varint(unit), List.filled(size, u8(1))])
    }
    :request => [2, sender, 0, 0, number, 4, 2, 1, 1 + number]
    :farewell => [11, sender, 0, 0, number, 4, 2, 1, 1]
  }
}

fn varint(n: Int) -> List<u8> { [u8(n % 128 + 128), u8(n / 128)] }

// A forger may name any lives.
data Guise { sender: Few, relay: Few? }

// Gives a forgery the next of the guises, if there are any.
fn disguised(bytes: [u8], guises: [Guise], turn: Int) -> List<u8> {
  if guises.is_empty() or bytes.size < 2 { return bytes }
  Guise { sender, relay } = guises[turn % guises.size]
  lives: List<u8> = if relay is some(life) { [sender, life] } else { [sender] }
  concat([[bytes[0] % 16 + u8(16 * lives.size), bytes[1]], lives, bytes[2..]])
}

fn attack_relay(life: Few, forgeries: [Forgery], guises: [Guise]) {
  var relay = Relay.new(layout, life: life), honest = Sender.new(1, layout), packet = List<u8>()
  for id in 1..=u32(2) { relay.admit(id) }
  precious = first_block(edit relay, edit honest, "precious")

  var now = start
  for number, forgery in forgeries.repeat(3).first_items(64) {
    bytes = disguised(forgery.bytes(2, u8(number)), guises, number)

    // Who may use an id is for the radio to check.
    if bytes.get(1) is some(id) and id & 127 == 1 { continue }
    now += 4s
    if take (relay.receive(bytes, now) catch _ { none }) is some(block) {
      expect relay.owner_of(block.offset / 128) == 2 and block.offset % 128 + block.size <= 128
      if number % 2 == 0 { relay.free(block, now) }
    }

    while relay.next_packet(now, edit packet) is not none {}
    expect relay.owner_of(0) == 1 and relay.read(precious) == "precious".bytes
  }
}

fn attack_sender(life: Few, forgeries: [Forgery], guises: [Guise], leaves_at: u8? = none) {
  var sender = Sender.new(1, layout, life: life), packet = List<u8>()
  for number, forgery in forgeries.repeat(3).first_items(64) {
    if leaves_at == u8(number) { sender.leave() }
    before = (sender.free_bytes(), sender.state(), sender.unconfirmed())
    sender.receive(disguised(forgery.bytes(1, u8(number)), guises, number), start) catch _ {
      expect (sender.free_bytes(), sender.state(), sender.unconfirmed()) == before
    }

    offset = sender.place("abc") catch _ { continue }
    expect offset + 3 <= layout.region_size()
    while sender.next_packet(start, edit packet) {}
  }
}

test "a hostile sender can't crash the relay, or harm a neighbor" (forgeries: List<Forgery>) {
  attack_relay(0, forgeries, [])
}

test "a hostile relay can't crash a sender" (forgeries: List<Forgery>) {
  attack_sender(0, forgeries, [])
}

test "a forger on either side does no harm by the lives that it names" (
  life: Few,
  forgeries: List<Forgery>,
  guises: List<Guise>,
  leaves_at: u8,
) {
  attack_relay(life, forgeries, guises)
  attack_sender(life, forgeries, guises, leaves_at % 32)
}

test "a refused packet doesn't use up its number" {
  var relay = Relay.new(layout)
  relay.admit(2)
  expect relay.receive(wire.packet(:block, [2, 0, 0, 0, 0], "x"), start) fails :not_granted
  request = wire.packet(:request, [2, 0, 0, 0, 4, 2, 1, 1])
  expect relay.receive(request, start) is none and relay.owner_of(0) == 2
}

test "a packet's id can be checked against the link, however it's spelled" {
  var relay = Relay.new(layout), honest = Sender.new(1, layout), packet = List<u8>()
  relay.admit(1)
  _ = first_block(edit relay, edit honest, "precious")
  honest.place("next")
  expect honest.next_packet(start, edit packet) and extents.sender_of(packet) == 1
  expect extents.sender_of([1]) fails :malformed

  // If this one gets in first, the honest block is taken for a repeat of it.
  forgery = concat([[u8(1)], varint(1), [0, 0, 2, 9, 'x']])
  expect extents.sender_of(forgery) == 1
  expect relay.receive(forgery, start)?.sender == 1 and relay.receive(packet, start) is none
}
