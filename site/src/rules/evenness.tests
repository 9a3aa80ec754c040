expect typical_area([900, 100, 200]).square_mm() == 200.0
expect typical_area([400, 100, 9000, 200]).square_mm() == 300.0
expect typical_area([3404, 3000, 3001, 2596]).square_mm() == 3000.5
expect typical_area([]).square_mm() == 0.0

test "the worst gap may be too tight as well as too wide" {
  expect worst_gap([300, 310, 450, 290, 200]) == 2
  expect worst_gap([300, 310, 350, 290, 200]) == 4
}

test "of two gaps that are equally far off, the first is flagged" {
  expect worst_gap([300, 200, 400]) == 1
}

test "half a square millimeter of the median decides which gap is flagged" {
  expect worst_gap([3404, 3000, 3001, 2596]) == 3
  expect worst_gap([3000, 3001]) == 0 and score([3000, 3001]) == 99
  expect worst_gap([3001, 3000]) == 0 and score([3001, 3000]) == 99
  typical = typical_area([3000, 3001])
  expect typical.is_exceeded_by(3001) and not typical.is_exceeded_by(3000)
}

test "nothing is flagged when there's nothing to mend" {
  expect worst_gap([300, 300, 300]) is none
  expect worst_gap([300]) is none
  expect worst_gap([]) is none
}

test "the score loses two points for each percent that the average gap is off" {
  expect score([400, 400, 400, 400]) == 100
  expect score([400, 400, 400, 560]) == 80
  expect score([400, 400, 400, 240]) == 80
  expect score([400, 400, 400, 401]) == 99
  expect score([100, 100, 9000]) == 0
  expect score([0, 0, 50]) == 0
  expect score([]) == 100
}

expect percent_over(500, typical_area([400])) == 25
expect percent_over(299, typical_area([400])) == -25
expect percent_over(3, typical_area([0, 0, 3])) == 300

test "half a percent is rounded away from zero" {
  expect [231, 230, 170, 169].map(area => percent_over(Size(area), typical_area([200])))
    == [16, 15, -15, -16]
  expect [2309, 1691].map(area => percent_over(Size(area), typical_area([2000]))) == [15, -15]
}

// These are small, so that ties are common and half a square millimeter shows in a percentage.
type SmallArea = Size where 1 <= it <= 40

test "wide and tight gaps are judged alike, so swapping them doesn't move the flag" (
  areas: List<SmallArea>,
) {
  expect worst_gap(areas.map(area => Size(area))) == worst_gap(areas.map(area => Size(50 - area)))
}

test "the gauges and the score go by the exact median, and only their results are rounded" (
  first: SmallArea,
  rest: List<SmallArea>,
) {
  areas = ([first] + rest).map(area => Size(area))
  var middle = areas.sorted()
  while middle.size > 2 { middle = middle[1..middle.size - 1].list() }
  median = F64(middle.sum()) / F64(middle.size)

  for area in areas {
    exact = 100.0 * (F64(area) - median) / median
    expect (F64(percent_over(area, typical_area(areas))) - exact).abs() <= 0.5
  }

  lost = 200.0 * areas.sum(area => (F64(area) - median).abs()) / (median * F64(areas.size))
  expect F64(score(areas)) == max(100.0 - lost, 0.0).floor()
}
