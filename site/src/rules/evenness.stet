// Judges how evenly the moss is spread, from the areas of the gaps alone.

pub type Percent = Int where 0 <= it <= 100

// A median can fall halfway between two whole areas, so it's counted in half square millimeters.
pub data Median { halves: Int } where halves >= 0

pub fn Median.square_mm(self) -> F64 { F64(@halves) / 2.0 }
pub fn Median.is_exceeded_by(self, area: Size) -> Bool { @halves_over(area) > 0 }
pub fn Median.rounded_down(self) -> Median { Median { halves: @halves - @halves % 2 } }
fn Median.halves_over(self, area: Size) -> Int { 2 * Int(area) - @halves }

// The typical gap is the median, which one wild gap can't drag along with it as it would a mean.
pub fn typical_area(areas: [Size]) -> Median {
  // No more than half of the gaps are smaller, and no more than half are larger.
  claim 2 * areas.count(area => 2 * area < result.halves) <= areas.size
  claim 2 * areas.count(area => 2 * area > result.halves) <= areas.size
  claim every area in areas { (2 * area - result.halves).abs() == off_median(area, areas) }
  claim result.halves == twice_median(areas)

  if areas.is_empty() { return Median { halves: 0 } }
  sorted = areas.sorted()
  Median { halves: Int(sorted[(sorted.size - 1) / 2]) + sorted[sorted.size / 2] }
}

// The sum of the middle two areas, or of the middle one and itself.
pub spec fn twice_median(areas: [Size]) -> Int {
  if areas.is_empty() { return 0 }
  sorted = areas.sorted()
  sorted[(areas.size - 1) / 2] + sorted[areas.size / 2]
}

// Twice the distance from the exact median. Nothing is divided, so nothing can be rounded.
spec fn off_median(area: Int, areas: [Size]) -> Int {
  sorted = areas.sorted()
  ((area - sorted[(areas.size - 1) / 2]) + (area - sorted[areas.size / 2])).abs()
}

// Finds the gap that's furthest from the typical area, or the first of them if several tie.
pub fn worst_gap(areas: [Size]) -> Size? {
  claim if result is some(worst) {
    worst < areas.size
      and every area in areas { off_median(area, areas) <= off_median(areas[worst], areas) }
      and every i in 0..worst {
        off_median(areas[i], areas) < off_median(areas[worst], areas)
      }
  }

  // A gap that's just right is never flagged, and one is flagged whenever any is off.
  claim if result is some(worst) { off_median(areas[worst], areas) > 0 }
  claim if result is none {
    every area in areas { off_median(area, areas) == 0 }
  }

  middle = typical_area(areas)
  furthest = try areas.find_max_by(area => miss(area, middle))
  if miss(areas[furthest], middle) == 0 { none } else { furthest }
}

// The score is 100, less two points for each percent by which the average gap misses the typical
// area. It's rounded down.
pub fn score(areas: [Size]) -> Percent {
  // Only moss that's perfectly even gets full marks, and it always does.
  claim (result == 100) == every area in areas { off_median(area, areas) == 0 }

  // The points that are lost are 200 * missed / whole, rounded up, or else all of them.
  spec missed = areas.sum(area => (2 * area - twice_median(areas)).abs())
  spec whole = twice_median(areas) * areas.size
  claim if result > 0 { 200 * missed <= (100 - result) * whole }
  claim if result < 100 { 200 * missed > (99 - result) * whole }

  score_against(areas, typical_area(areas))
}

pub fn score_against(areas: [Size], typical: Median) -> Percent {
  if areas.all(area => miss(area, typical) == 0) { return 100 }
  if typical.halves == 0 { return 0 }
  missed = areas.sum(area => miss(area, typical))
  max(100 - (200 * missed).ceil_div(typical.halves * areas.size), 0)
}

// How much larger than the typical one a gap is, to the nearest percent. A smaller one is negative.
pub fn percent_over(area: Size, typical: Median) -> Int {
  claim is_gauge(result, area, typical.halves)

  // If the typical gap has no moss, the others are measured against one square millimeter.
  whole = if typical.halves == 0 { 2 } else { typical.halves }
  percent = (200 * miss(area, typical) + whole) / (2 * whole)
  if typical.is_exceeded_by(area) { percent } else { -percent }
}

// Whether a gap's gauge shows this percent. It's within half a percent of the truth, and an exact
// half goes away from zero.
pub spec fn is_gauge(percent: Int, area: Int, halves: Int) -> Bool {
  whole = if halves == 0 { 2 } else { halves }
  error = 2 * percent * whole - 200 * (2 * area - halves)
  if 2 * area > halves { -whole < error <= whole } else { -whole <= error < whole }
}

fn miss(area: Size, typical: Median) -> Int { typical.halves_over(area).abs() }
