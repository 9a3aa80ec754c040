// The moss between the letters. It fills all the stone from one letter's groove to the next,
// hollows included, between the line's top and its foot.
import ./evenness { Median, Percent, is_gauge, twice_median }
import ./inscription { Inscription }
import ./letter { Letter }
import ../lettering/shape { Span, capital_height, top_row }

// The moss between a line's letter at `index` and the one before it, with a span for each row.
pub type Gap {
  pub readonly line: Int,
  pub readonly index: Int,
  pub readonly rows: List<Span>,
  pub readonly area: Size,
}
  claim @area == @rows.sum(span => span.right - span.left)

// The gaps of a whole stone, in reading order.
pub type Survey {
  pub readonly gaps: List<Gap>,
  pub readonly typical: Median,
  // This is a position in `gaps`.
  pub readonly worst: Size?,
  pub readonly score: Percent,
}
  claim @typical == evenness.typical_area(@gaps.map(gap => gap.area))
  claim @worst == evenness.worst_gap(@gaps.map(gap => gap.area))
  claim @score == evenness.score(@gaps.map(gap => gap.area))

pub fn Survey.of(lines: [Inscription]) -> Survey {
  // Every line's gaps count, in reading order, and there's none from one line to the next.
  claim result.gaps == range_list(0, lines.size).flat_map(n => gaps_in(lines[n].letters, line: n))

  var gaps = List<Gap>()
  for n, line in lines { gaps.append(gaps_in(line.letters, line: n)) }
  areas = gaps.map(gap => gap.area)
  Survey {
    gaps,
    typical: evenness.typical_area(areas),
    worst: evenness.worst_gap(areas),
    score: evenness.score(areas),
  }
}

// Joined letters have no stone between them, and so no gap.
pub fn gaps_in(letters: [Letter], line: Int = 0) -> List<Gap> {
  claim result.map(gap => gap.index)
    == range_list(1, letters.size).filter(index => not letters[index].is_joined)
  claim every gap in result {
    gap.line == line and fills_its_gap(gap, letters) and lies_on_no_letter(gap, letters)
  }

  // No stone is counted in two gaps.
  claim every j, later in result {
    every i in 0..j { is_wholly_before(result[i], later) }
  }

  var gaps = List<Gap>()
  for index in 1..letters.size {
    invariant every j, gap in gaps {
      0 < gap.index < index and every i in 0..j { gaps[i].index < gap.index }
    }

    if not letters[index].is_joined { gaps.push(Gap.before(letters, index, line: line)) }
  }

  prove every j, later in gaps {
    every i in 0..j { is_wholly_before(gaps[i], later) }
  } by {
    gaps_are_apart(gaps[i], later, letters)
  }

  gaps
}

pub spec fn Survey.twice_typical(self) -> Int { twice_median(@gaps.map(gap => gap.area)) }

pub fn Survey.worst_gap(self) -> read Gap? {
  claim if @worst is some(at) { identical(result, some(@gaps[at])) } else { result is none }

  @gaps.get(try @worst)
}

pub fn Survey.is_worst(self, gap: Gap) -> Bool {
  claim result
    == (@worst is some(at) and (@gaps[at].line, @gaps[at].index) == (gap.line, gap.index))

  @worst_gap() is some(worst) and worst.line == gap.line and worst.index == gap.index
}

pub fn Survey.is_wide(self, gap: Gap) -> Bool {
  claim result == (2 * gap.area > @twice_typical())

  @typical.is_exceeded_by(gap.area)
}

pub fn Survey.percent_over(self, gap: Gap) -> Int {
  claim is_gauge(result, gap.area, @twice_typical())

  // A gauge never points the wrong way.
  claim if @is_wide(gap) { result >= 0 } else { result <= 0 }

  evenness.percent_over(gap.area, @typical)
}

pub fn Gap.before(letters: [Letter], index: Int, line: Int = 0) -> Gap {
  require 0 < index < letters.size

  claim result.line == line and result.index == index
  claim fills_its_gap(result, letters) and lies_on_no_letter(result, letters)

  rows = List.filled_by(capital_height, y => span_at(letters, index, y))
  Gap { line, index, rows, area: rows.sum(span => span.right - span.left) }
}

// How far across the patch's center of area is, or the middle of the pair if it has no moss.
pub fn Gap.middle(self, letters: [Letter]) -> Int {
  if @area == 0 { return (letters[@index - 1].x + letters[@index].x) / 2 }
  @rows.sum(span => (span.right - span.left) * (span.right + span.left)) / (2 * @area)
}

// A square millimeter has moss if it's between the letters before the gap and those after it, and
// only then.
spec fn fills_its_gap(gap: Gap, letters: [Letter]) -> Bool {
  gap.rows.size == capital_height
    and every y, span in gap.rows { fills_row(span, letters, gap.index, y) }
}

spec fn fills_row(moss: Span, letters: [Letter], index: Int, y: Int) -> Bool {
  moss.left <= moss.right and every x: Int {
    (moss.left <= x < moss.right) == every i, letter in letters {
      if i < index { is_past(x, y, letter) } else { is_short_of(x, y, letter) }
    }
  }
}

// These are about the square from x to x + 1. Where a letter has no groove, its middle counts.
spec fn is_past(x: Int, y: Int, letter: Letter) -> Bool {
  x >= letter.x + (letter.shape.rows[y - top_row]?.right else 0)
}

spec fn is_short_of(x: Int, y: Int, letter: Letter) -> Bool {
  x + 1 <= letter.x + (letter.shape.rows[y - top_row]?.left else 0)
}

spec fn lies_on_no_letter(gap: Gap, letters: [Letter]) -> Bool {
  every y, span in gap.rows {
    every letter in letters { is_off(span, letter, y) }
  }
}

spec fn is_wholly_before(earlier: Gap, later: Gap) -> Bool {
  every y in 0..capital_height {
    (a, b) = (earlier.rows[y], later.rows[y])
    a.left == a.right or b.left == b.right or a.right <= b.left
  }
}

// The letter that ends one gap lies between it and every later one.
proof fn gaps_are_apart(earlier: Gap, later: Gap, letters: [Letter]) {
  require 0 < earlier.index < later.index < letters.size
  require fills_its_gap(earlier, letters) and fills_its_gap(later, letters)
  claim is_wholly_before(earlier, later)

  prove every y in 0..capital_height {
    (a, b) = (earlier.rows[y], later.rows[y])
    if a.left < a.right and b.left < b.right { a.right <= b.left }
  } by {
    prove if earlier.rows[y].left < earlier.rows[y].right {
      is_short_of(earlier.rows[y].right - 1, y, letters[earlier.index])
    }

    prove if later.rows[y].left < later.rows[y].right {
      is_past(later.rows[y].left, y, letters[earlier.index])
    }
  }
}

spec fn is_off(moss: Span, letter: Letter, y: Int) -> Bool {
  groove = letter.shape.rows[y - top_row] else return true
  moss.left == moss.right
    or moss.right <= letter.x + groove.left
    or moss.left >= letter.x + groove.right
}

// It looks past the pair itself, since a large letter may reach over or under a small one.
fn span_at(letters: [Letter], index: Int, y: Int) -> Span {
  require 0 < index < letters.size and 0 <= y < capital_height
  claim fills_row(result, letters, index, y)
  claim every letter in letters { is_off(result, letter, y) }

  var left = banks(letters[index - 1], y).right, right = banks(letters[index], y).left
  for i, letter in letters {
    if i < index {
      left = max(left, banks(letter, y).right)
    } else {
      right = min(right, banks(letter, y).left)
    }
  }

  Span { left, right: max(left, right) }
}

// Where moss stops on each side of a letter. Above and below a small one, two gaps meet at its
// middle.
fn banks(letter: Letter, y: Int) -> Span {
  groove = letter.shape.rows[y - top_row] else Span { left: 0, right: 0 }
  Span { left: letter.x + groove.left, right: letter.x + groove.right }
}
