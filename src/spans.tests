fn span(from: Int, until: Int) -> Span { Span { from, until } }

expect shifted([span(0, 5), span(8, 9)], -3) == [span(-3, 2), span(5, 6)]
expect intersection([span(0, 5), span(8, 12)], [span(3, 10)]) == [span(3, 5), span(8, 10)]

test "spans that only touch have nothing in common" {
  expect intersection([span(0, 5)], [span(5, 9)]).is_empty()
  expect find_common([span(0, 5)], [span(5, 9)]) is none
  expect find_common([span(0, 6)], [span(5, 9)]) == 5
}

test "spans that touch cover what lies across them, in any order" {
  expect find_outside([span(2, 8)], [span(5, 9), span(0, 5)]) is none
  expect find_outside([span(2, 8)], [span(6, 9), span(0, 5)]) == 5
  expect find_outside([span(2, 8)], []) == 2
  expect find_outside([], []) is none
}
