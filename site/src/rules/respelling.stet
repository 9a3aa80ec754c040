// Puts another letter in one's place, and keeps the rest of the line as nearly as the rules allow.
import ./inscription { Inscription, is_joined_at, joined_offset, keeps_the_rules }
import ./joining { resize_for_joins }
import ./letter { Letter }
import ./pushing { open_gap, shift_to_offset }
import ./pushing_specs { is_alike, is_spaced, step_to }
import ../lettering/shape { Shape }

pub fn respelled(line: Inscription, index: Int, mark: Char) -> Inscription {
  require 0 <= index < line.letters.size
  claim is_respelled(line.letters, index, mark, result.letters)

  // No two letters come closer, but for the new one and one that it's joined to.
  claim has_no_narrower_gap(line.letters, index, result.letters)

  // If the new letter can simply stand in the old one's place, that's all that happens.
  claim every swapped: Inscription {
    if is_swap(line.letters, index, mark, swapped.letters) {
      identical(result.letters, swapped.letters)
    }
  }

  // It keeps both of the old letter's joins if it can, or else the first, the second or neither.
  respelled_keeping(line.letters, index, mark, :both)
    else respelled_keeping(line.letters, index, mark, :first)
    else respelled_keeping(line.letters, index, mark, :second)
    else respelled_keeping(line.letters, index, mark, :neither)
    else panic("a letter with no joins broke a rule")
}

// Which of the old letter's joins the new one keeps, where it has them.
table Joins | keeps_first: Bool | keeps_second: Bool {
  both      | true              | true
  first     | true              | false
  second    | false             | true
  neither   | false             | false
}

// This is none if the rules don't let the new letter keep those joins.
fn respelled_keeping(line: [Letter], index: Int, mark: Char, joins: Joins) -> Inscription? {
  proved require 0 <= index < line.size
  claim if result is some(made) {
    is_respelled(line, index, mark, made.letters) and has_no_narrower_gap(line, index, made.letters)
  }

  claim every swapped: Inscription {
    if joins == :both and is_swap(line, index, mark, swapped.letters) {
      result is some(made) and identical(made.letters, swapped.letters)
    }
  }

  var letters = line.list()
  was = line[index]
  letter = Letter.of(mark, was.x, was.shape.form)
    else Letter.of(mark, was.x)
    else panic("there's no design for {mark}")
  letters[index] = Letter { ..letter, is_joined: was.is_joined and joins.keeps_first }
  if index + 1 < letters.size and not joins.keeps_second { letters[index + 1].is_joined = false }

  resize_for_joins(edit letters)
  prove every i, letter_now in letters { letter_now.x == line[i].x }
  close_join(edit letters, index)
  close_join(edit letters, index + 1)
  prove has_no_narrower_gap(line, index, letters)
  open_gaps(edit letters, index)
  prove has_no_narrower_gap(line, index, letters)
  Inscription.of(letters)
}

// Brings a join's two uprights together, if there's a join before this letter and it has both.
fn close_join(edit letters: [Letter], index: Int) {
  proved require index >= 0
  claim every i, was in old letters { is_alike(was, letters[i]) }
  claim every i in 1..letters.size {
    (i == index and letters[i].is_joined) or step_to(letters, i) == step_to(old letters, i)
  }

  claim if keeps_the_rules(old letters) { identical(letters, old letters) }

  if index == 0 or not is_joined_at(letters, index) { return }
  offset = joined_offset(letters[index - 1], letters[index]) else return
  shift_to_offset(edit letters, index, offset)
}

// The gaps beside the new letter give way first. Others may have to as well, since a serif or a
// T's bar can reach past the letter that it's joined to.
fn open_gaps(edit letters: [Letter], index: Int) {
  claim every i, was in old letters { is_alike(was, letters[i]) }
  claim every i in 1..letters.size { step_to(letters, i) >= step_to(old letters, i) }
  claim if is_spaced(old letters) { identical(letters, old letters) }

  open_gap(edit letters, index)
  open_gap(edit letters, index + 1)
  for at in 1..letters.size { open_gap(edit letters, at) }
}

// The letter at `index` is now `mark`. Each small letter has its height, unless it's become
// punctuation, and no other is small. No join is new, and only the new letter's can have gone.
pub spec fn is_respelled(before: [Letter], index: Int, mark: Char, after: [Letter]) -> Bool {
  after.size == before.size and every i, was in before {
    now = after[i]
    now.shape.mark == (if i == index { mark } else { was.shape.mark })
      and (if was.shape.form.is_small and now.shape.mark is 'A'..='Z' | '0'..='9' {
        now.shape.form == was.shape.form
      } else {
        not now.shape.form.is_small
      })
      and (now.is_joined == was.is_joined or (was.is_joined and index <= i <= index + 1))
  }
}

spec fn has_no_narrower_gap(before: [Letter], index: Int, after: [Letter]) -> Bool {
  after.size == before.size and every i in 1..before.size {
    (after[i].is_joined and index <= i <= index + 1) or step_to(after, i) >= step_to(before, i)
  }
}

spec fn is_swap(before: [Letter], index: Int, mark: Char, after: [Letter]) -> Bool {
  after.size == before.size and every i, was in before {
    if i == index {
      identical(Shape.of(mark, was.shape.form), some(after[i].shape.value))
        and after[i].x == was.x
        and after[i].is_joined == was.is_joined
    } else {
      identical(after[i], was)
    }
  }
}
