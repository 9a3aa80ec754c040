// Puts another letter in one's place, and keeps the rest of the line as nearly as the rules allow.
import ./inscription { Inscription, is_joined_at, joined_offset, shares_a_stem }
import ./letter { Letter }
import ./moves { at_full_size, ready_to_join, set_offset }
import ./pushing { open_gap }

pub fn respelled(line: Inscription, index: Int, mark: Char) -> Inscription {
  require 0 <= index < line.letters.size

  was = line.letters[index]
  full = Letter.of(mark, was.x) else panic("there's no design for {mark}")
  letter = full.in_form(was.shape.form) else full

  // It keeps both of the old letter's joins if it can, or else the first, the second or neither.
  (before, after) = (was.is_joined, is_joined_at(line.letters, index + 1))
  with_joins(line.letters, index, letter, before, after)
    else with_joins(line.letters, index, letter, before, false)
    else with_joins(line.letters, index, letter, false, after)
    else with_joins(line.letters, index, letter, false, false)
    else panic("a letter with no joins broke a rule")
}

// This is none if the rules don't allow those joins.
fn with_joins(
  line: [Letter],
  index: Int,
  letter: Letter,
  joins_before: Bool,
  joins_after: Bool,
) -> Inscription? {
  var letters = line.list()
  letters[index] = Letter { ..letter, is_joined: joins_before }
  if index + 1 < letters.size { letters[index + 1].is_joined = joins_after }
  resize_for_joins(edit letters)
  for at in [index, index + 1] {
    if is_joined_at(letters, at) {
      set_offset(edit letters, at, try joined_offset(letters[at - 1], letters[at]))
    }
  }

  // The gaps beside the new letter give way first. The one beyond an I that it was joined to may
  // have to as well, since a serif can reach past the I's stem.
  open_gap(edit letters, index)
  open_gap(edit letters, index + 1)
  for at in 1..letters.size { open_gap(edit letters, at) }
  Inscription.of(letters)
}

// An I is tall for as long as it's joined.
fn resize_for_joins(edit letters: [Letter]) {
  for i in 0..letters.size {
    if shares_a_stem(letters, i) {
      letters[i] = ready_to_join(letters[i])
    } else if letters[i].shape.form == :tall {
      letters[i] = at_full_size(letters[i])
    }
  }
}
