import ./pushing
import ./letter { left_edge, right_edge }
import ../fixtures { all_marks, commission_for, sketch, steps }
import ../lettering/shape { Span }

test "the master tucks letters into hollows, and joins pairs of uprights" {
  expect sketch(commission_for("Cornelia").masters[0]) == "CoRN+ELIA"
  expect sketch(commission_for("Valentina").masters[0]) == "VaLeN+TI+NA"
  expect sketch(commission_for("Oboe").masters[0]) == "OBOE"
}

test "nothing in the order book fits by sliding alone, and each can be set evenly" {
  job = commission_for(each(order_book))
  expect job.masters_score >= 90
  var squeezed = copy job.first_draft[0].letters
  pushing.push_in(edit squeezed, Span { left: 0, right: 0 })
  expect length(squeezed) > job.stone.width
}

// For these, going by the exact median would choose a setting that's 13 or 21 mm shorter.
test "a stone keeps the length that its saved drafts were set out on" {
  expect commission_for("HWADUCP").stone.width == 574
  expect commission_for("EQTHD Q BY").stone.width == 673
}

// Between them, the last four have every mark, so a change to a design or to the master shows here.
test "the stones of the order book, and of the whole alphabet, keep their lengths" {
  others: List<Text> = [
    "The quick brown fox",
    "jumps over the lazy dog",
    "0123456789",
    "Hi, O'Neill & Co: A-Z?!.",
  ]
  expect (order_book + others).map(typed => commission_for(typed).stone.width)
    == [554, 552, 556, 685, 771, 1325, 1678, 615, 1122]
}

fn check_commission(typed: Str) {
  job = commission_for(typed)
  draft = job.first_draft[0].letters
  expect job.stone.fits(job.masters[0].letters)
  expect job.stone.fits(draft) == (draft.size == 1)
  expect left_edge(draft) >= job.stone.reach().left and right_edge(draft) <= job.stone.reach().right
  expect job.masters[0].letters.map(letter => letter.shape.mark) == Phrase.read(typed).lines[0]
}

test "any phrase starts too long for its stone, and can be made to fit" (
  first: u8,
  rest: List<u8>,
) {
  marks = all_marks.replace("·", "").chars.list()
  picks = ([first] + rest).first_items(24).list()
  check_commission(picks.map(pick => "{marks[Int(pick) % marks.size]}").join(""))
}

test "one mark, a run of one letter and other odd phrases can be made to fit" {
  for typed in [
    "I",
    ".",
    "'.",
    "TT",
    "Q,J",
    "a b c d",
    "W".repeat(24),
    "I".repeat(24),
    "'.".repeat(12),
  ] {
    check_commission(typed)
  }
}

type ShortLine = List<u8> where 1 <= it.size <= 4
type ShortLines = List<ShortLine> where 2 <= it.size <= 3

test "each line starts centered and spaced as it would be alone, and the master fits them all" (
  picks: ShortLines,
) {
  set_time_limit(120s)
  marks = "HIMNTLEACOQ1.-".chars.list()
  words = picks.map(line => line.map(pick => "{marks[Int(pick) % marks.size]}").join(""))
  job = commission_for(words.join("/"))
  for n, line in job.first_draft {
    expect steps(line) == steps(commission_for(words[n]).first_draft[0])
    expect (left_edge(line.letters) + right_edge(line.letters) - job.stone.width).abs() <= 1
  }

  expect job.stone.fits_all(job.masters) and lengths(job.masters).max() == job.stone.width - 10
}

test "stones of several lines keep their lengths" {
  typed: List<Text> = [
    "Margaret Hill / 1931-2019 / Rest in peace",
    "Ann / Tom",
    "Cornelia / Ann",
    "A/B/C",
  ]
  expect typed.map(it => commission_for(it).stone.width) == [923, 313, 554, 107]
}
