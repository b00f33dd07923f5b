// The format of a packet. All of its numbers are varints.
//
//   kind     its position in the table below, plus 16 for each life that's written
//   sender   the id of the sender that it's from or for
//   lives    that sender's life, and then the relay's. A sender that hasn't heard from the relay
//            writes only its own. If both are 0, neither is written
//   receipt  two numbers, which say what has arrived from the other side (numbers.stet)
//   number   counts from 0, for each sender and direction. A packet that's only a receipt has none
//   body     the rest
//
// A block's body is the region's unit at which it starts, and then its bytes. A request has the
// sender's layout and need (requests.stet), and the others have ranges (ranges.stet). A grant names
// the free units of its extents, and one with no ranges turns a request down. `given_up` likewise
// names all the units that the sender had left. Extents in which it had none go whole in
// `given_up_full`. A greeting makes a new life known, and asks for nothing. A farewell gives up
// everything, granted or not yet, and is the last packet that its life numbers.
import leb128
import ./numbers { Numbers }
import ./refusals { BadPacket }

pub type SenderId = u32
pub type Side = sender | relay

// A program raises this each time that it starts.
pub type Life = u32

// The lives that a packet passes between. A sender doesn't know the relay's until it hears from it.
pub data Lives { sender: Life = 0, relay: Life? = 0 }

fn Lives.written_count(self) -> Int {
  if @relay is none { 1 } else if self == Lives {} { 0 } else { 2 }
}

// A packet's first byte has room for this many kinds.
const max_kinds = 16

pub table Kind   | author: Side | is_numbered: Bool | has_ranges: Bool | has_layout: Bool {
  sender_receipt | :sender      | false             | false            | false
  block          | :sender      | true              | false            | false
  request        | :sender      | true              | false            | true
  given_up       | :sender      | true              | true             | false
  relay_receipt  | :relay       | false             | false            | false
  granted        | :relay       | true              | true             | false
  freed          | :relay       | true              | true             | false
  recalled       | :relay       | true              | true             | false
  given_up_full  | :sender      | true              | true             | false
  revision       | :sender      | true              | false            | true
  greeting       | :sender      | true              | false            | true
  farewell       | :sender      | true              | false            | true
}

pub data Packet {
  kind: Kind,
  sender: SenderId,
  lives: Lives = Lives {},
  receipt: Numbers,
  number: Size,
  body: [u8],
}

// Whether it has only the parts that its kind has.
pub spec fn Packet.is_well_formed(self) -> Bool {
  @kind.is_numbered or (@number == 0 and @body.is_empty())
}

// Replaces `out` with the packet's bytes.
pub fn Packet.write(self, edit out: List<u8>) {
  claim if @is_well_formed() { parse(out) == self }
  claim if parse(out) returns packet {
    packet == Packet { ..self, number: if @kind.is_numbered { @number } else { 0 } }
  }

  out.clear()
  life_count = @lives.written_count()
  out.push(u8(Int(@kind) + max_kinds * life_count))
  leb128.put(edit out, @sender)
  if life_count > 0 { leb128.put(edit out, @lives.sender) }
  if life_count > 1 and @lives.relay is some(life) { leb128.put(edit out, life) }
  leb128.put(edit out, u64(@receipt.floor))
  leb128.put(edit out, @receipt.above)
  if @kind.is_numbered { leb128.put(edit out, u64(@number)) }
  out.extend(@body)

  // Each varint reads back, whatever follows it.
  spec from_number = (if @kind.is_numbered { leb128.encoding(@number) } else { [] }) + @body
  spec from_above = leb128.encoding(Int(@receipt.above)) + from_number
  spec from_floor = leb128.encoding(@receipt.floor) + from_above
  spec relay_life = @lives.relay else 0
  spec from_relay_life =
    (if life_count > 1 { leb128.encoding(relay_life) } else { [] }) + from_floor
  spec from_lives =
    (if life_count > 0 { leb128.encoding(@lives.sender) } else { [] }) + from_relay_life
  prove out == [u8(Int(@kind) + max_kinds * life_count)] + leb128.encoding(@sender) + from_lives
  proof leb128.reads_back(out[1..], @sender)
  proof if life_count > 0 { leb128.reads_back(from_lives, @lives.sender) }
  proof if life_count > 1 { leb128.reads_back(from_relay_life, relay_life) }
  proof leb128.reads_back(from_floor, u64(@receipt.floor))
  proof leb128.reads_back(from_above, @receipt.above)
  proof if @kind.is_numbered { leb128.reads_back(from_number, u64(@number)) }
}

pub fn parse(bytes: [u8]) -> Packet fails BadPacket {
  code = bytes.first() else fail :malformed
  kind = Kind.all.get(code % max_kinds) else fail :malformed
  var at = 1
  sender = read_u32(bytes, edit at)
  lives = match code / max_kinds {
    0 => Lives {}
    1 => Lives { sender: read_u32(bytes, edit at), relay: none }
    2 => Lives { sender: read_u32(bytes, edit at), relay: read_u32(bytes, edit at) }
    else => fail :malformed
  }

  floor = read_size(bytes, edit at)
  above = leb128.read(bytes, edit at) else fail :malformed
  if above & 1 == 1 { fail :malformed }
  number = if kind.is_numbered { read_size(bytes, edit at) } else { 0 }
  body = bytes[at..]
  if not kind.is_numbered and not body.is_empty() { fail :malformed }
  Packet { kind, sender, lives, receipt: Numbers { floor, above }, number, body }
}

pub spec fn passes_between(bytes: [u8], lives: Lives) -> Bool {
  if parse(bytes) returns packet { packet.lives == lives }
}

// The unit at which a block starts, and its bytes, according to its packet's body.
pub spec fn block_start(body: [u8]) -> Int { Int(leb128.first(body)) }
pub spec fn block_bytes(body: [u8]) -> [u8] { body[leb128.end(body, 0)..] }

// Replaces `body` with that of a block's packet.
pub fn write_block(first_unit: Size, bytes: [u8], edit body: List<u8>) {
  claim block_start(body) == first_unit and block_bytes(body) == bytes

  body.clear()
  leb128.put(edit body, u64(first_unit))
  body.extend(bytes)
}

// Returns the unit at which a block starts, and its bytes.
pub fn parse_block(body: [u8]) -> (Size, [u8]) fails BadPacket {
  claim if succeeds {
    result.0 == block_start(body) and result.1 == block_bytes(body)
  }

  var at = 0
  first_unit = read_size(body, edit at)
  (first_unit, body[at..])
}

inline fn read_size(bytes: [u8], edit at: Int) -> Size fails BadPacket {
  number = leb128.read(bytes, edit at) else fail :malformed
  Size.of(number) else fail :malformed
}

inline fn read_u32(bytes: [u8], edit at: Int) -> u32 fails BadPacket {
  u32.of(read_size(bytes, edit at)) else fail :malformed
}
