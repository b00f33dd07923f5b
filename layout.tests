test "a block is rounded up to whole units" {
  layout = Layout { extent_count: 3, unit_size: 10 }
  expect layout.extent_size() == 640 and layout.region_size() == 1920
  expect layout.units_for(0) == 1 and layout.units_for(10) == 1 and layout.units_for(11) == 2
  expect layout.units_for(640) == 64 and layout.units_for(641) is none
}
