// What the page suggests doing next, and what the master says when asked for a hint.
import ./lettering/shape { Form }
import ./rules/commission { Commission }
import ./rules/letter { Letter, length }
import ./rules/moss { Survey }
import ./rules/moves { can_join }
import ./rules/rank { Rank }
import ./wording { area_text, name_of, pair_name }

pub fn next_step(job: Commission, letters: [Letter], survey: Survey) -> Text {
  if length(letters) > job.stone.width {
    tuck = "shrink one with a double-click and tuck it into a hollow"
    ways = if has_a_join_left(letters) { "{tuck}, or join two uprights" } else { "or {tuck}" }
    return "It's too long for the stone. Drag the letters closer, {ways}."
  }

  if not job.stone.fits(letters) {
    return "It's short enough now. Slide the red letters inside the margins."
  }

  if Rank.of(survey.score, job.masters_score) != :master and survey.worst_gap() is some(gap) {
    amount = if survey.is_wide(gap) { "much" } else { "little" }
    return "It fits. Now even out the moss: there's too {amount} between {pair_name(letters, gap.index)}."
  }

  "It fits, and the moss lies as evenly as a master's. Carve it, and see how it weathers."
}

fn has_a_join_left(letters: [Letter]) -> Bool {
  for index, letter in letters {
    if not letter.is_joined and can_join(letters, index) { return true }
  }

  false
}

// `about` is the letter to take hold of. Of a pair it's the first, which the key J joins or parts.
pub data Hint { text: Text, about: Int? = none, is_pair: Bool = false }

// The first difference from the master's setting. What has to be undone comes first, so that the
// rules never refuse a hint.
pub fn hint(job: Commission, letters: [Letter]) -> Hint {
  model = job.masters.letters
  for i, letter in letters {
    if letter.is_joined and not model[i].is_joined {
      return Hint {
        text: "The master would leave {pair_name(letters, i)} apart.",
        about: i - 1,
        is_pair: true,
      }
    }

    if letter.is_small() and not model[i].is_small() {
      return Hint { text: "The master would keep this {name_of(letter)} at full size.", about: i }
    }
  }

  for i, letter in letters {
    form = model[i].shape.form
    if form.is_small and letter.shape.form != form {
      text = "The master would make this {name_of(letter)} small, set it {height_words(form)}, and slide it into the hollow beside it."
      return Hint { text, about: i }
    }

    if model[i].is_joined and not letter.is_joined {
      return Hint {
        text: "The master would join {pair_name(letters, i)}, with the button under them.",
        about: i - 1,
        is_pair: true,
      }
    }
  }

  typical = Survey.of([job.masters]).typical.square_mm()
  if typical == 0.0 {
    return Hint { text: "There's nothing more that the master would change." }
  }

  Hint {
    text: "The rest is sliding. The master leaves about {area_text(typical)} of moss in each gap.",
  }
}

table height_words(form: Form) -> Str {
  :high => "high"
  :low  => "low"
  else  => "halfway up"
}
