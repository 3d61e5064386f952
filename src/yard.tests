import ./samples { exact, stay }

test "the log is grouped by animal, whatever its order" {
  yard = Yard(exact([stay("rex", 50, none), stay("bo", 10, 20), stay("rex", 0, 10)]))
  open = Span { from: 50, until: end_of_time }
  expect yard.possible.times_of("rex").list == [Span { from: 0, until: 10 }, open]
  expect yard.possible.times_of("bo").list == [Span { from: 10, until: 20 }]
  expect yard.open_times.list == [open]
  expect yard.times == yard.possible.by_animal and yard.near_times.list.is_empty()
}

test "a stay's own margin replaces the day's, whether larger or smaller" {
  (rex, bo) = (Stay { ..stay("rex", 0, 10), margin: 1 }, Stay { ..stay("bo", 30, 40), margin: 7 })
  yard = Yard(DayLog { stays: [rex, bo, stay("cy", 60, none)], margin: 3 })
  expect yard.possible.times_of("rex").list == [Span { from: -1, until: 11 }]
  expect yard.possible.times_of("bo").list == [Span { from: 23, until: 47 }]
  expect yard.possible.times_of("cy").list == [Span { from: 57, until: end_of_time }]
  expect yard.near_times.list.map(span => (span.from, span.until))
    == [(-1, 1), (9, 11), (23, 47), (57, 63)]
}

test "an animal may come back as it leaves, and may share the yard" {
  expect not stay("rex", 0, 10).clashes_with(stay("rex", 10, 20))
  expect not stay("rex", 0, 10).clashes_with(stay("bo", 0, 10))
  expect stay("rex", 0, 11).clashes_with(stay("rex", 10, 20))
  expect stay("rex", 0, none).clashes_with(stay("rex", 500, 600))
}
