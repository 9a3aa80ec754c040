import ../fixtures { after, letter_at, spaced }

fn areas(letters: [Letter]) -> List<Size> { gaps_in(letters).map(gap => gap.area) }

// An I's stem is 12 wide, and a serif juts out from it by 8, 8, 6, 4, 3, 2, 1, 1 and 1, which
// is 34.
test "the gap between two I's is the oblong between their stems, less their serifs" {
  expect areas(spaced("II", 52).letters) == [40 * 100 - 4 * 34]
  expect areas(spaced("II", 53).letters) == [41 * 100 - 4 * 34]
}

test "moss fills a hollow, until a small letter takes its place" {
  open = Gap.before(spaced("CI", 60).letters, 1)
  expect open.rows[50].left < -20 and open.area > 5000
  tucked = [letter_at('C', 0), letter_at('O', 12, :middle), letter_at('I', 60)]
  expect areas(tucked).all(area => area < 3500)
}

test "the stone over a small letter is shared by the gaps on each side" {
  letters = [letter_at('I', 0), letter_at('O', 60, :low), letter_at('I', 130)]
  expect Gap.before(letters, 1).rows[30] == Span { left: 6, right: 60 }
  expect Gap.before(letters, 2).rows[30] == Span { left: 60, right: 124 }
}

test "the gap after a tucked letter stops at the arm that's over it" {
  letters = [letter_at('T', 0), letter_at('I', 30, :low), letter_at('I', 80)]
  expect Gap.before(letters, 1).rows[2] == Span { left: 36, right: 36 }
  expect Gap.before(letters, 2).rows[2].left == 36
}

test "joined letters have no gap, and the worst gap is found among the rest" {
  survey = Survey.of([after(spaced("HHHHH"), [:slide_rest(0, 200), :join(1), :slide(4, 50)])])
  expect survey.gaps.map(gap => gap.index) == [2, 3, 4]
  worst = survey.worst_gap() else panic("no gap is flagged")
  expect worst.index == 4 and F64(worst.area) == survey.typical.square_mm() + 5000.0
}

test "a lone letter has no gaps to judge" {
  survey = Survey.of([spaced("A")])
  expect survey.gaps.is_empty() and survey.worst is none
}

fn places(survey: Survey) -> List<(Int, Int)> { survey.gaps.map(gap => (gap.line, gap.index)) }

// Alone, the last line would have a typical area of 4864, and nothing to flag.
test "a stone's lines share one typical area, and there's no gap from one to the next" {
  survey = Survey.of([spaced("III", 52), spaced("I"), spaced("II", 62)])
  expect places(survey) == [(0, 1), (0, 2), (2, 1)]
  expect survey.typical.square_mm() == 3864.0 and survey.worst == 2 and survey.score == 82
}

test "of two lines' gaps that are equally far off, the earlier line's is flagged" {
  (first, last) = each((42, 62), (62, 42))
  survey = Survey.of([spaced("II", 52), spaced("II", first), spaced("II", last)])
  expect survey.worst_gap()?.line == 1
}
