import ../fixtures { after, spaced }

test "every change starts from nothing, and is over within the century" (change: Change) {
  expect change.by(0) == 0.0 and change.by(century) == 1.0
}

// The typical gap is 3864 here, so 5 units is 13% of it, and 6 is 16%.
test "a gap comes to harm once it's more than 15% off" {
  even = after(spaced("IIIIII", 52), [:slide_rest(0, 100)])
  slightly_off = Survey.of([after(even, [:slide(2, 5)])])
  expect gaps_with(:sound, slightly_off).size == 5
  well_off = Survey.of([after(even, [:slide(2, 6)])])
  expect gaps_with(:overgrown, well_off).map(gap => gap.index) == [2]
  expect gaps_with(:crumbled, well_off).map(gap => gap.index) == [3]
}

// The typical gap is 3964 here, so 6 units is 15.1% of it.
test "a gap whose gauge shows exactly 15% is still sound" {
  survey = Survey.of([after(spaced("IIIIII", 53), [:slide_rest(0, 100), :slide(2, 6)])])
  expect survey.gaps.map(gap => survey.percent_over(gap)) == [0, 15, -15, 0, 0]
  expect gaps_with(:sound, survey).size == 5
}
