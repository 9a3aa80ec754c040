// The moss between the letters. It fills all the stone from one letter's groove to the next,
// hollows included, between the line's top and its foot.
import ./evenness { Median, Percent, is_gauge, twice_median }
import ./letter { Letter }
import ../lettering/shape { Span, capital_height, top_row }

// The moss between the letter at `index` and the one before it, with a span for each row.
pub type Gap { pub readonly index: Int, pub readonly rows: List<Span>, pub readonly area: Size }
  claim @area == @rows.sum(span => span.right - span.left)

pub type Survey {
  pub readonly gaps: List<Gap>,
  pub readonly typical: Median,
  // This is a position in `gaps`.
  pub readonly worst: Size?,
  pub readonly score: Percent,
}
  claim @typical == evenness.typical_area(@gaps.map(gap => gap.area))
  claim @worst == evenness.worst_gap(@gaps.map(gap => gap.area))
  claim @score == evenness.score(@gaps.map(gap => gap.area))

// Joined letters have no stone between them, and so no gap.
pub fn Survey.of(letters: [Letter]) -> Survey {
  claim result.gaps.map(gap => gap.index)
    == range_list(1, letters.size).filter(index => not letters[index].is_joined)

  var gaps = List<Gap>()
  for index in 1..letters.size {
    if not letters[index].is_joined { gaps.push(Gap.before(letters, index)) }
  }

  areas = gaps.map(gap => gap.area)
  Survey {
    gaps,
    typical: evenness.typical_area(areas),
    worst: evenness.worst_gap(areas),
    score: evenness.score(areas),
  }
}

pub spec fn Survey.twice_typical(self) -> Int { twice_median(@gaps.map(gap => gap.area)) }

pub fn Survey.worst_gap(self) -> read Gap? {
  claim if @worst is some(at) { identical(result, some(@gaps[at])) } else { result is none }

  @gaps.get(try @worst)
}

pub fn Survey.is_wide(self, gap: Gap) -> Bool {
  claim result == (2 * gap.area > @twice_typical())

  @typical.is_exceeded_by(gap.area)
}

pub fn Survey.percent_over(self, gap: Gap) -> Int {
  claim is_gauge(result, gap.area, @twice_typical())

  // A gauge never points the wrong way.
  claim if @is_wide(gap) { result >= 0 } else { result <= 0 }

  evenness.percent_over(gap.area, @typical)
}

pub fn Gap.before(letters: [Letter], index: Int) -> Gap {
  require 0 < index < letters.size

  claim result.index == index

  // Moss never lies on a letter.
  claim result.rows.size == capital_height
  claim every y, span in result.rows {
    every letter in letters { is_off(span, letter, y) }
  }

  rows = List.filled_by(capital_height, y => span_at(letters, index, y))
  Gap { index, rows, area: rows.sum(span => span.right - span.left) }
}

// How far across the patch's center of area is, or the middle of the pair if it has no moss.
pub fn Gap.middle(self, letters: [Letter]) -> Int {
  if @area == 0 { return (letters[@index - 1].x + letters[@index].x) / 2 }
  @rows.sum(span => (span.right - span.left) * (span.right + span.left)) / (2 * @area)
}

spec fn is_off(moss: Span, letter: Letter, y: Int) -> Bool {
  groove = letter.shape.rows[y - top_row] else return true
  moss.left == moss.right
    or moss.right <= letter.x + groove.left
    or moss.left >= letter.x + groove.right
}

// It looks past the pair itself, since a large letter may reach over or under a small one.
fn span_at(letters: [Letter], index: Int, y: Int) -> Span {
  require 0 < index < letters.size and 0 <= y < capital_height
  claim result.left <= result.right
  claim every letter in letters { is_off(result, letter, y) }

  var left = banks(letters[index - 1], y).right, right = banks(letters[index], y).left
  for i, letter in letters {
    if i < index {
      left = max(left, banks(letter, y).right)
    } else {
      right = min(right, banks(letter, y).left)
    }
  }

  Span { left, right: max(left, right) }
}

// Where moss stops on each side of a letter. Above and below a small one, two gaps meet at its
// middle.
fn banks(letter: Letter, y: Int) -> Span {
  groove = letter.shape.rows[y - top_row] else Span { left: 0, right: 0 }
  Span { left: letter.x + groove.left, right: letter.x + groove.right }
}
