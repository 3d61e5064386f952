import ./samples { stay }

test "the log is grouped by animal, whatever its order" {
  yard = Yard([stay("rex", 50, none), stay("bo", 10, 20), stay("rex", 0, 10)])
  open = Span { from: 50, until: end_of_time }
  expect yard.times_of("rex").list == [Span { from: 0, until: 10 }, open]
  expect yard.times_of("bo").list == [Span { from: 10, until: 20 }]
  expect yard.open_times.list == [open]
}

test "an animal may come back as it leaves, and may share the yard" {
  expect not stay("rex", 0, 10).clashes_with(stay("rex", 10, 20))
  expect not stay("rex", 0, 10).clashes_with(stay("bo", 0, 10))
  expect stay("rex", 0, 11).clashes_with(stay("rex", 10, 20))
  expect stay("rex", 0, none).clashes_with(stay("rex", 500, 600))
}
