import ./sketch { table_of }

test "a size is used right up to its capacity" {
  sizes = SizeTable.standard()
  expect sizes.size_for(0).diameter == 300
  expect sizes.size_for(64).diameter == 300
  expect sizes.size_for(64.1).diameter == 375
}

test "a flow that nothing carries gets the largest size" {
  expect SizeTable.standard().size_for(5000).diameter == 1200
}

test "a new size goes in order, and a diameter can't be listed twice" {
  var sizes = SizeTable.standard()
  sizes.add(PipeSize { diameter: 350, capacity: 80, min_slope: 0.4 })
  expect sizes.rows[1].diameter == 350 and sizes.size_for(70).diameter == 350
  expect sizes.add(PipeSize { diameter: 350, capacity: 1, min_slope: 1 }) fails :repeated_diameter
}

test "the last size can't be removed" {
  var sizes = table_of(SizeTable.standard().rows.last_items(1))
  expect sizes.remove(0) fails :last_size
}

test "the sample table's greatest slopes are 25 times its least" {
  expect SizeTable.standard().rows.all(size => size.max_slope?.units == 25 * size.min_slope.units)
}
