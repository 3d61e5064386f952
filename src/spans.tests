fn set(pairs: [(Int, Int)]) -> Spans {
  var spans = Spans()
  for (from, until) in pairs { spans.add(Span { from, until }) }
  spans
}

expect set([(0, 5), (8, 9)]).shifted(-3) == set([(-3, 2), (5, 6)])
expect set([(0, 5), (8, 12)]).intersection(set([(3, 10)])) == set([(3, 5), (8, 10)])

test "spans that overlap or touch are merged" {
  merged = set([(20, 30), (5, 9), (0, 5), (1, 2), (0, 5), (8, 11)])
  expect merged.list == [Span { from: 0, until: 11 }, Span { from: 20, until: 30 }]
}

test "spans that only touch have nothing in common" {
  expect set([(0, 5)]).intersection(set([(5, 9)])).first() is none
  expect set([(0, 5)]).find_common(set([(5, 9)])) is none
  expect set([(0, 6)]).find_common(set([(5, 9)])) == 5
}

test "spans that touch cover what lies across them, in any order" {
  expect set([(2, 8)]).find_outside(set([(5, 9), (0, 5)])) is none
  expect set([(2, 8)]).find_outside(set([(6, 9), (0, 5)])) == 5
  expect set([(2, 8)]).find_outside(set([])) == 2
  expect set([]).find_outside(set([])) is none
}

test "a search can shift the set without copying it" {
  expect set([(0, 5)]).find_common(set([(103, 109)]), shift: 100) == 3
  expect set([(0, 5)]).find_outside(set([(90, 104)]), shift: 100) == 4
  expect set([(0, 5)]).find_outside(set([(90, 105)]), shift: 100) is none
}

test "whether two sets meet doesn't depend on which is larger" {
  (few, many, shift) = (set([(0, 5)]), set([(2, 3), (10, 12), (20, 21)]), each(-5..25))
  expect few.meets(many, shift) == (few.find_common(many, shift) is not none)
  expect many.meets(few, -shift) == few.meets(many, shift)
}
