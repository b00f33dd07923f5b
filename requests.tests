test "the format, worked by hand" {
  layout = Layout { extent_count: 130, unit_size: 16 }
  var body = List<u8>()
  write(layout, edit body)
  expect body == [0x82, 1, 16] and read(body, layout) succeeds
  for size in 0..body.size { expect read(body[..size], layout) fails :malformed }
  expect read(body + [0], layout) fails :malformed
  expect read([0x81, 1, 16], layout) fails :wrong_layout
  expect read([0x82, 1, 0], layout) fails :wrong_layout
}
