// How the page speaks of letters, gaps and lengths. One unit of the drawing is a millimeter.
import ./rules/inscription { Inscription }
import ./rules/letter { Letter }
import ./rules/moss { Gap, Survey }
import ./rules/setting { lengths }
import ./rules/stone { Stone }
import ./rules/weather { gaps_with }

pub fn name_of(letter: Letter) -> Text {
  match letter.shape.mark {
    '·' => "the point"
    '.' => "the period"
    ',' => "the comma"
    ':' => "the colon"
    '-' => "the hyphen"
    '\'' => "the apostrophe"
    '!' => "the exclamation mark"
    '?' => "the question mark"
    else => "{letter.shape.mark}"
  }
}

// What a screen reader calls a letter, as in "Letter 2, O, small and low".
pub fn label_of(letter: Letter, index: Int) -> Text {
  size = if letter.is_small() { ", small and {letter.shape.form.name}" } else { "" }
  "Letter {index + 1}, {name_of(letter)}{size}"
}

// The letter at `index` and the one before it, as in "C and O".
pub fn pair_name(letters: [Letter], index: Int) -> Text {
  "{name_of(letters[index - 1])} and {name_of(letters[index])}"
}

pub fn gap_name(gap: Gap, lines: [Inscription]) -> Text {
  pair_name(lines[gap.line].letters, gap.index)
}

pub fn area_text(square_mm: F64) -> Text { "{(square_mm / 100.0).to_fixed(1)} cm²" }

pub fn fit_text(stone: Stone, lines: [Inscription]) -> Text {
  spare = stone.width - (lengths(lines).max() else 0)
  if stone.fits_all(lines) {
    "It fits"
  } else if spare < 0 {
    "{-spare} mm too long"
  } else {
    "Over a margin"
  }
}

pub fn worst_text(survey: Survey, lines: [Inscription]) -> Text {
  claim if survey.worst is some(at) {
    gap = survey.gaps[at]
    letters = lines[gap.line].letters
    pair = "“{letters[gap.index - 1].shape.mark}{letters[gap.index].shape.mark}”"
    if 2 * gap.area > survey.twice_typical() {
      result == "{pair} is too wide"
    } else {
      2 * gap.area < survey.twice_typical() and result == "{pair} is too tight"
    }
  } else {
    result == "None"
  }

  gap = survey.worst_gap() else return "None"
  letters = lines[gap.line].letters
  pair = "{letters[gap.index - 1].shape.mark}{letters[gap.index].shape.mark}"
  if survey.is_wide(gap) { "“{pair}” is too wide" } else { "“{pair}” is too tight" }
}

pub fn worst_detail(survey: Survey) -> Text {
  if survey.gaps.is_empty() { return "There are no gaps to judge" }
  typical = area_text(survey.typical.square_mm())
  gap = survey.worst_gap() else return "Every gap has {typical}"
  "{area_text(F64(gap.area))}, where {typical} is typical"
}

pub fn outlook_text(survey: Survey) -> Text {
  if survey.gaps.is_empty() { return "There are no gaps for the weather to find" }
  "{gaps_with(:sound, survey).size} of {survey.gaps.size.with_noun("gap", "gaps")} will last the century"
}
