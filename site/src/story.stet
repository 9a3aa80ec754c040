// What the page says as the years go by.
import ./rules/inscription { Inscription }
import ./rules/moss { Gap, Survey }
import ./rules/weather { Change, century, gaps_with }
import ./wording { gap_name }

pub fn caption(year: Int, lines: [Inscription], survey: Survey) -> Text {
  (overgrown, crumbled) = (gaps_with(:overgrown, survey), gaps_with(:crumbled, survey))
  if year == century { return ending(overgrown.size + crumbled.size) }
  if year >= Change.overgrowth.first_year + 10 {
    widest = overgrown.max_by(gap => gap.area)
      else return "Ivy takes the edges, but the moss keeps to its gaps."
    return "The wide gap between {gap_name(widest, lines)} holds the damp, and its moss spills over."
  }

  if year >= Change.frost.first_year + 4 {
    tightest = crumbled.min_by(gap => gap.area)
      else return "A hard frost cracks one corner, but the letters hold."
    return "Frost gets into the tight gap between {gap_name(tightest, lines)}, and the stone flakes."
  }

  if year >= Change.greening.first_year + 4 { return "Moss takes root between the letters." }
  if year >= Change.fading.first_year + 8 {
    return "Rain washes out the paint, and the first lichen comes."
  }

  "The letters are cut, and painted red."
}

fn ending(harmed: Int) -> Text {
  if harmed == 0 {
    return "A hundred years on, the carver is forgotten, and every letter can still be read."
  }

  "A hundred years on, the weather has found {harmed.with_noun("uneven gap", "uneven gaps")}, and passers-by have to guess."
}
