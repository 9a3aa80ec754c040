// What a century does to an inscription. Evenly spaced letters age evenly, and the rest suffer.
import ./moss { Gap, Survey }

pub const century = 100

// A gap that's further than this from the typical area, in percent, comes to harm.
const safe_miss = 15

// A wide gap holds water, and its moss spills over the letters. Frost breaks up a tight one.
pub type Fate = sound | overgrown | crumbled

pub fn fate_of(gap: Gap, survey: Survey) -> Fate {
  claim (result == :overgrown) == (survey.percent_over(gap) > 15)
  claim (result == :crumbled) == (survey.percent_over(gap) < -15)

  // Whatever the gauge shows, a gap within 15% of the typical area is safe, and one 16% off isn't.
  spec typical = survey.twice_typical()
  claim if 85 * typical <= 200 * gap.area <= 115 * typical { result == :sound }
  claim if 200 * gap.area >= 116 * typical and gap.area > 0 { result == :overgrown }
  claim if 200 * gap.area <= 84 * typical and typical > 0 { result == :crumbled }

  percent = survey.percent_over(gap)
  if percent > safe_miss { :overgrown } else if percent < -safe_miss { :crumbled } else { :sound }
}

pub fn gaps_with(fate: Fate, survey: Survey) -> List<Gap> {
  claim every gap in survey.gaps { result.has(gap) == (fate_of(gap, survey) == fate) }
  claim result.size == survey.gaps.count(gap => fate_of(gap, survey) == fate)

  survey.gaps.filter(gap => fate_of(gap, survey) == fate)
}

// The years in which each change begins and ends.
pub table Change | first_year: Int | last_year: Int {
  fading         | 4               | 42
  staining       | 8               | 90
  lichen         | 16              | 100
  greening       | 28              | 82
  frost          | 50              | 85
  ivy            | 45              | 100
  overgrowth     | 66              | 100
  wear           | 20              | 100
}

// How far a change has got by this year, from 0 to 1.
pub fn Change.by(self, year: Int) -> F64 {
  (F64(year - @first_year) / F64(@last_year - @first_year)).clamp(0.0, 1.0)
}
