// How the page speaks of letters, gaps and lengths. One unit of the drawing is a millimeter.
import ./rules/correction { Correction }
import ./rules/inscription { Inscription, shares_a_stem }
import ./rules/letter { Letter, length }
import ./rules/moss { Gap, Survey }
import ./rules/moves { Refusal }
import ./rules/setting { Position, lengths }
import ./rules/stone { Stone }
import ./rules/weather { gaps_with }

pub fn name_of(letter: Letter) -> Text {
  match letter.shape.mark {
    '·' => "the point"
    '.' => "the period"
    ',' => "the comma"
    ':' => "the colon"
    '-' => "the hyphen"
    '\'' => "the apostrophe"
    '!' => "the exclamation mark"
    '?' => "the question mark"
    else => "{letter.shape.mark}"
  }
}

// Says which line is meant, as in " in line 2", unless there's only one.
pub fn in_line(line: Int, line_count: Int) -> Text {
  if line_count == 1 { "" } else { " in line {line + 1}" }
}

// The same for a whole sentence, as in "In line 2, the master would".
pub fn about_line(line: Int, line_count: Int, sentence: Str) -> Text {
  if line_count == 1 { return sentence }
  "In line {line + 1}, {sentence[..1].lower_ascii()}{sentence[1..]}"
}

pub fn refusal_text(refusal: Refusal, line: Int, line_count: Int) -> Text {
  match refusal.scope {
    :letter => refusal.reason
    :line => about_line(line, line_count, refusal.reason)
  }
}

// As in "line 2" or "lines 1 and 3", for lines that are counted from 0.
pub fn lines_named(meant: [Int]) -> Text {
  "{if meant.size == 1 { "line" } else { "lines" }} {listed(meant.map(n => n + 1))}"
}

// As in "1, 2 and 3".
fn listed(numbers: [Int]) -> Text {
  words = numbers.map(number => "{number}")
  if words.size == 1 { return words[0] }
  "{words[..words.size - 1].join(", ")} and {words[words.size - 1]}"
}

// What a screen reader calls a letter, as in "Letter 2, O, small and low".
pub fn label_of(letter: Letter, at: Position, line_count: Int) -> Text {
  size = if letter.is_small() { ", small and {letter.shape.form.name}" } else { "" }
  "Letter {at.index + 1}{in_line(at.line, line_count)}, {name_of(letter)}{size}"
}

// The letter at `index` and the one before it, as in "C and O".
pub fn pair_name(letters: [Letter], index: Int) -> Text {
  "{name_of(letters[index - 1])} and {name_of(letters[index])}"
}

pub fn gap_name(gap: Gap, lines: [Inscription]) -> Text {
  pair_name(lines[gap.line].letters, gap.index) + in_line(gap.line, lines.size)
}

pub fn correction_text(made: Correction) -> Text {
  place = in_line(made.at.line, made.lines.size)
  outcome = if made.losses.is_empty() {
    "and your setting was kept"
  } else {
    "but {losses_named(made).join(", and ")}"
  }

  "Corrected: {name_of(made.was)} became {name_of(made.now)}{place}, {outcome}."
}

fn losses_named(made: Correction) -> List<Text> {
  var named = List<Text>()
  if lost_joins_text(made) is some(text) { named.push(text) }
  if made.losses.small_size { named.push("{name_of(made.now)} can't be small") }
  if not made.losses.respaced.is_empty() {
    place = if made.lines.size == 1 { "" } else { " in {lines_named(made.losses.respaced)}" }
    named.push("other gaps changed{place}")
  }

  named
}

fn lost_joins_text(made: Correction) -> Text? {
  (letters, index, lost) = (made.lines[made.at.line].letters, made.at.index, made.losses)
  if lost.join_before and lost.join_after {
    return "the joins with {name_of(letters[index - 1])} and {name_of(letters[index + 1])} were lost"
  }

  if not (lost.join_before or lost.join_after) { return none }
  (parted, other) = if lost.join_before { (index - 1, index + 1) } else { (index + 1, index - 1) }
  name = name_of(letters[parted])

  // The name isn't enough if the new letter is still joined to another like it.
  if shares_a_stem(letters, index) and name_of(letters[other]) == name {
    return "the join with the {name} {if lost.join_before { "before" } else { "after" }} it was lost"
  }

  "the join with {name} was lost"
}

pub fn area_text(square_mm: F64) -> Text { "{(square_mm / 100.0).to_fixed(1)} cm²" }

// Of the lines that don't fit, it speaks of the longest.
pub fn fit_text(stone: Stone, lines: [Inscription]) -> Text {
  line = stone.misfits(lines).max_by(n => length(lines[n].letters)) else return "It fits"
  excess = length(lines[line].letters) - stone.width
  (if excess > 0 { "{excess} mm too long" } else { "Over a margin" }) + in_line(line, lines.size)
}

pub fn fit_detail(stone: Stone, lines: [Inscription]) -> Text {
  "{listed(lengths(lines))} mm, on a face of {stone.width}"
}

pub fn worst_text(survey: Survey, lines: [Inscription]) -> Text {
  claim if survey.worst is some(at) {
    gap = survey.gaps[at]
    letters = lines[gap.line].letters
    pair = "“{letters[gap.index - 1].shape.mark}{letters[gap.index].shape.mark}”"
    place = if lines.size == 1 { "" } else { " in line {gap.line + 1}" }
    if 2 * gap.area > survey.twice_typical() {
      result == "{pair}{place} is too wide"
    } else {
      2 * gap.area < survey.twice_typical() and result == "{pair}{place} is too tight"
    }
  } else {
    result == "None"
  }

  gap = survey.worst_gap() else return "None"
  (letters, place) = (lines[gap.line].letters, in_line(gap.line, lines.size))
  pair = "{letters[gap.index - 1].shape.mark}{letters[gap.index].shape.mark}"
  if survey.is_wide(gap) { "“{pair}”{place} is too wide" } else { "“{pair}”{place} is too tight" }
}

pub fn worst_detail(survey: Survey) -> Text {
  if survey.gaps.is_empty() { return "There are no gaps to judge" }
  typical = area_text(survey.typical.square_mm())
  gap = survey.worst_gap() else return "Every gap has {typical}"
  "{area_text(F64(gap.area))}, where {typical} is typical"
}

pub fn outlook_text(survey: Survey) -> Text {
  if survey.gaps.is_empty() { return "There are no gaps for the weather to find" }
  "{gaps_with(:sound, survey).size} of {survey.gaps.size.with_noun("gap", "gaps")} will last the century"
}
