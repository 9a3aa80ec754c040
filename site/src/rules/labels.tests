fn at(middle: Int, top: Int = 0) -> Box { Box { middle, half_width: 10, top, height: 10 } }

test "a label takes its first choice that's clear, and boxes may touch" {
  expect place_labels([[at(0)], [at(19), at(20), at(21)]]) == [at(0), at(20)]
  expect place_labels([[at(0), at(0, top: 10)]], obstacles: [at(5)]) == [at(0, top: 10)]
}

test "a label moves aside for one that has nowhere else to go" {
  expect place_labels([[at(0), at(-15)], [at(5)]]) == [at(-15), at(5)]
}

test "if there's room for only one, the favored label has it" {
  expect place_labels([[at(0)], [at(5)]]) == [at(0), none]
  expect place_labels([[at(0)], [at(5)]], favored: 1) == [none, at(5)]
}
