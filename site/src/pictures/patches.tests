test "an outline steps round the rows, and leaves out those with no moss" {
  rows = [(0, 4), (0, 4), (1, 6), (5, 5), (2, 3)].map(((left, right)) => Span { left, right })
  expect outline(rows) == "M0 0H4v2H6v1H1v-1H0v-2Z" + "M2 4H3v1H2v-1Z"
}
