// What the page suggests doing next, and what the master says when asked for a hint.
import ./lettering/shape { Form }
import ./rules/commission { Commission }
import ./rules/inscription { Inscription }
import ./rules/letter { Letter, length }
import ./rules/moss { Survey }
import ./rules/moves { can_join }
import ./rules/rank { Rank }
import ./rules/setting { Position }
import ./subject { Subject }
import ./wording { about_line, area_text, gap_name, lines_named, name_of, pair_name }

const praise =
  "It fits, and the moss lies as evenly as a master's. Carve it, and see how it weathers."

pub fn next_step(job: Commission, lines: [Inscription], survey: Survey) -> Text {
  // The master's praise is for a stone that fits and is at least as even as his, and only for that.
  claim (result == praise) == (job.stone.fits_all(lines) and survey.score >= job.masters_score)

  misfits = job.stone.misfits(lines)
  too_long = misfits.filter(n => length(lines[n].letters) > job.stone.width)
  if not too_long.is_empty() {
    tuck = "shrink one with a double-click and tuck it into a hollow"
    may_join = too_long.any(n => has_a_join_left(lines[n].letters))
    ways = if may_join { "{tuck}, or join two uprights" } else { "or {tuck}" }

    // It's kept short, so that it takes no more rows with several lines than with one.
    fault = if lines.size == 1 { "too long for the stone" } else { "too long" }
    return "{lines_are(too_long, lines.size)} {fault}. Drag the letters closer, {ways}."
  }

  if not misfits.is_empty() {
    return "{lines_are(misfits, lines.size)} short enough now. Slide the red letters inside the margins."
  }

  if Rank.of(survey.score, job.masters_score) != :master and survey.worst_gap() is some(gap) {
    amount = if survey.is_wide(gap) { "much" } else { "little" }
    return "It fits. Now even out the moss: there's too {amount} between {gap_name(gap, lines)}."
  }

  praise
}

// As in "Lines 1 and 3 are".
fn lines_are(meant: [Int], line_count: Int) -> Text {
  if line_count == 1 { return "It's" }
  "{capitalized(lines_named(meant))} {if meant.size == 1 { "is" } else { "are" }}"
}

fn capitalized(words: Str) -> Text { "{words[..1].upper_ascii()}{words[1..]}" }

fn has_a_join_left(letters: [Letter]) -> Bool {
  for index, letter in letters {
    if not letter.is_joined and can_join(letters, index) { return true }
  }

  false
}

pub data Hint { text: Text, about: Subject = :nothing }

pub fn hint(job: Commission, lines: [Inscription]) -> Hint {
  for n, line in lines {
    if first_difference(line.letters, job.masters[n].letters, n) is some(found) {
      return Hint { ..found, text: about_line(n, lines.size, found.text) }
    }
  }

  typical = Survey.of(job.masters).typical.square_mm()
  if typical == 0.0 {
    return Hint { text: "There's nothing more that the master would change." }
  }

  gaps = if lines.size == 1 { "each gap" } else { "each gap of every line" }
  Hint {
    text: "The rest is sliding. The master leaves about {area_text(typical)} of moss in {gaps}.",
  }
}

// How a line differs from the master's. What has to be undone comes first, so that the rules never
// refuse a hint.
fn first_difference(letters: [Letter], model: [Letter], line: Int) -> Hint? {
  for index, letter in letters {
    if letter.is_joined and not model[index].is_joined {
      text = "The master would leave {pair_name(letters, index)} apart."
      return Hint { text, about: :pair(Position { line, index }) }
    }

    if letter.is_small() and not model[index].is_small() {
      text = "The master would keep this {name_of(letter)} at full size."
      return Hint { text, about: :letter(Position { line, index }) }
    }
  }

  for index, letter in letters {
    form = model[index].shape.form
    if form.is_small and letter.shape.form != form {
      text = "The master would make this {name_of(letter)} small, set it {height_words(form)}, and slide it into the hollow beside it."
      return Hint { text, about: :letter(Position { line, index }) }
    }

    if model[index].is_joined and not letter.is_joined {
      text = "The master would join {pair_name(letters, index)}, with the button under them."
      return Hint { text, about: :pair(Position { line, index }) }
    }
  }

  none
}

table height_words(form: Form) -> Str {
  :high => "high"
  :low  => "low"
  else  => "halfway up"
}
