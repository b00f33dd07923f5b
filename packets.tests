test "the format, worked by hand" {
  var body = List<u8>(), bytes = List<u8>()
  write_block(130, "hi", edit body)
  receipt = Numbers { floor: 5, above: 0b100 }
  Packet { kind: :block, sender: 7, receipt, number: 9, body }.write(edit bytes)
  expect bytes == [1, 7, 5, 4, 9, 0x82, 1, 'h', 'i']

  (first_unit, payload) = parse_block(parse(bytes).body)
  expect first_unit == 130 and payload == "hi".bytes
}

test "lives, worked by hand" {
  forms: List<(Lives, List<u8>)> = [
    (Lives { sender: 0, relay: 0 }, [2, 7, 5, 0, 9]),
    (Lives { sender: 0, relay: none }, [18, 7, 0, 5, 0, 9]),
    (Lives { sender: 127, relay: 127 }, [34, 7, 127, 127, 5, 0, 9]),
    (Lives { sender: 0, relay: 0xffff_ffff }, [34, 7, 0, 255, 255, 255, 255, 15, 5, 0, 9]),
  ]

  for (lives, expected) in forms {
    var bytes = List<u8>()
    receipt = Numbers { floor: 5 }
    Packet { kind: :request, sender: 7, lives, receipt, number: 9, body: [] }.write(edit bytes)
    expect bytes == expected and parse(bytes).lives == lives
    for size in 0..bytes.size { expect parse(bytes[..size]) fails :malformed }
  }

  expect parse([50, 7, 1, 1, 1, 5, 0, 9]) fails :malformed
  expect parse([18, 7, 0x80, 0x80, 0x80, 0x80, 0x10, 5, 0, 9]) fails :malformed
  expect parse([34, 7, 0, 0x80, 0x80, 0x80, 0x80, 0x10, 5, 0, 9]) fails :malformed
}

test "a packet reads back the same" (
  kind: Kind,
  sender: SenderId,
  lives: Lives,
  receipt: Numbers,
  number: Size,
  body: List<u8>,
) {
  packet = Packet {
    kind,
    sender,
    lives,
    receipt,
    number: if kind.is_numbered { number } else { 0 },
    body: if kind.is_numbered { body[..] } else { body[..0] },
  }

  var bytes = List<u8>()
  packet.write(edit bytes)
  expect parse(bytes) == packet
}

test "a header that's cut short or impossible is refused" {
  request: List<u8> = [2, 7, 5, 4, 9]
  expect parse(request).kind == :request
  for size in 0..request.size { expect parse(request[..size]) fails :malformed }
  expect parse([15, 7, 5, 4, 9]) fails :malformed
  expect parse([2, 7, 5, 1, 9]) fails :malformed
  expect parse([0, 7, 5, 4, 0]) fails :malformed
  expect parse([2, 0x80, 0x80, 0x80, 0x80, 0x10, 5, 4, 9]) fails :malformed
  expect parse([2, 7, 255, 255, 255, 255, 255, 255, 255, 255, 255, 1, 4, 9]) fails :malformed
}
