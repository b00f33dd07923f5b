test "the format, worked by hand" {
  layout = Layout { extent_count: 130, unit_size: 16 }
  need = Need { least: 2, most: 64 }
  var body = List<u8>()
  write(layout, need, edit body)
  expect body == [0x82, 1, 16, 2, 64] and read(body, layout) == need
  for size in 0..body.size { expect read(body[..size], layout) fails :malformed }
  expect read(body + [0], layout) fails :malformed
  expect read([0x81, 1, 16, 2, 64], layout) fails :wrong_layout
  expect read([0x82, 1, 0, 2, 64], layout) fails :wrong_layout
  for (least, most) in [(u8(0), u8(1)), (1, 65), (3, 2)] {
    expect read([0x82, 1, 16, least, most], layout) fails :malformed
  }
}
