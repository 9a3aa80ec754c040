// What a carver can do to an inscription. Each move gives a new one, or says why it can't be made.
import ./inscription {
  Inscription, is_in_a_join, is_joined_at, joined_offset, keeps_the_rules, most_small,
  shares_a_stem, spells_the_same,
}
import ./joining { ready_to_join, resize_for_joins }
import ./letter { Letter, right_edge }
import ./move_specs {
  changes_only_gap, is_as_asked, keeps_the_other_gaps, may_join, may_reshape, slides_well,
}
import ./pushing {
  Run, group_of, open_gap, push_aside, push_in, shift, shift_back_or_push_in, shift_rest,
  shift_sides_away, shift_to_offset,
}
import ./pushing_specs {
  are_clear, are_one, brings_the_rest, fills, is_on_the_way, is_opened_as_needed, is_shifted,
  is_slid, is_spaced, is_spaced_in_parts, is_within,
}
import ./stone { Stone, are_between }
import ./wall { least_offset }
import ../lettering/shape { Form, Span }

part proofs/moves

// A letter that has just been parted from its neighbor stands this far beyond the wall.
const parting_room = 12

// A join or a parting is between the letter at `index` and the one before it. `lift_with_rest`
// gives a letter another form as it brings the rest, and is refused if that would take another gap.
pub type Move =
  | slide(index: Int, distance: Int)
  | slide_rest(index: Int, distance: Int)
  | lift_with_rest(index: Int, form: Form, distance: Int)
  | reshape(index: Int, form: Form)
  | join(index: Int)
  | part(index: Int)

// What a refusal is about: the letter or pair that was tried, or its whole line.
pub type Scope = letter | line

pub table Refusal | scope: Scope | reason: Str {
  no_uprights     | :letter      | "Two letters can be joined only where each turns a straight upright to the other."
  one_stem        | :letter      | "These two have one stem each, so one would hide the other."
  stem_taken      | :letter      | "That upright is shared already."
  small_join      | :letter      | "A small letter's upright is too short to share."
  joined          | :letter      | "Part this letter from its neighbor before you make it small."
  not_joined      | :letter      | "Only an I that's joined stands tall."
  not_a_letter    | :letter      | "Only letters and digits can be made small."
  beside_small    | :letter      | "Two small letters can't stand side by side."
  too_many_small  | :line        | "Only one letter in four may be small. Restore another one first."
  crowded         | :letter      | "That would leave too thin a wall between two letters."
}

pub fn apply(line: Inscription, move: Move, stone: Stone) -> Inscription fails Refusal {
  // No move adds, drops, changes or swaps a letter.
  claim if succeeds { spells_the_same(result, line) }
  claim if succeeds { is_as_asked(line.letters, move, result.letters) }

  // A move is refused only where the rules say so.
  claim match move {
    :slide(_, _) | :slide_rest(_, _) | :part(_) => succeeds
    :lift_with_rest(index, form, _) =>
      may_reshape(line.letters, index, form) == (succeeds or fails :crowded)
    :reshape(index, form) => succeeds == may_reshape(line.letters, index, form)
    :join(index) => if not may_join(line.letters, index) {
      fails
    } else {
      // In a chain of three or more, the outer letters may come too close.
      succeeds
        or (fails :crowded
          and (is_in_a_join(line.letters, index - 1) or is_in_a_join(line.letters, index)))
    }
  }

  claim if stone.keeps_in_sight(line.letters) and succeeds {
    (before, after, stops) = (line.letters, result.letters, stone.stops(line.letters))
    match move {
      :slide(index, distance) =>
        slides_well(before, after, group_of(before, index), distance, stops)
      :slide_rest(index, distance) =>
        brings_the_rest(before, after, group_of(before, index).first, distance, stops)
      else => true
    }
  }

  // Bringing the rest changes at most one distance between neighbors.
  claim if move is :slide_rest(index, _) and succeeds {
    changes_only_gap(line.letters, result.letters, group_of(line.letters, index).first)
  }

  claim if move is :lift_with_rest(index, _, _) and succeeds {
    changes_only_gap(line.letters, result.letters, index)
  }

  // Joining, parting or resizing closes no other gap, and opens one only as far as the wall needs,
  // unless the line is left with no room at either end of the picture.
  claim if move is :reshape(_, _) | :join(_) | :part(_) and succeeds {
    fills(result.letters, stone.reach()) or keeps_the_other_gaps(line.letters, move, result.letters)
  }

  // No slide spoils a line that fits.
  claim if move is :slide(_, _) | :slide_rest(_, _) | :lift_with_rest(_, _, _)
      and are_between(line.letters, 0, stone.width)
      and succeeds {
    are_between(result.letters, 0, stone.width)
  }

  var letters = copy line.letters
  stops = stone.stops(line.letters)
  match move {
    :slide(index, distance) => slide(edit letters, index, distance, stops)
    :slide_rest(index, distance) => slide_rest(edit letters, index, distance, stops)
    :lift_with_rest(index, form, distance) =>
      lift_with_rest(edit letters, index, form, distance, stops)
    :reshape(index, form) =>
      shift_sides_in_sight(edit letters, reshape(edit letters, index, form), stone)
    :join(index) => shift_sides_in_sight(edit letters, join(edit letters, index), stone)
    :part(index) => shift_sides_in_sight(edit letters, part(edit letters, index), stone)
  }

  line.rearranged(letters) else fail Refusal.crowded
}

fn slide(edit letters: [Letter], index: Int, distance: Int, stops: Span) {
  proved require keeps_the_rules(letters)
  claim 0 <= index < letters.size and is_slid(old letters, letters) and keeps_the_rules(letters)
  claim if is_within(old letters, stops) {
    slides_well(old letters, letters, group_of(old letters, index), distance, stops)
  }

  held = group_of(letters, index)
  shift(edit letters[held.first..held.end], distance)
  spec asked = letters
  push_aside(edit letters, held)
  spec pushed = letters
  push_in(edit letters, stops)

  proof spacing_is_enough(old letters, letters)
  proof if is_within(old letters, stops) {
    pushes_make_a_slide(old letters, asked, pushed, letters, held, distance, stops)
  }
}

fn slide_rest(edit letters: [Letter], index: Int, distance: Int, stops: Span) {
  proved require keeps_the_rules(letters)
  spec first = group_of(old letters, index).first
  claim 0 <= index < letters.size and is_slid(old letters, letters) and keeps_the_rules(letters)
  claim changes_only_gap(old letters, letters, first)
  claim if is_within(old letters, stops) {
    brings_the_rest(old letters, letters, first, distance, stops)
  }

  shift_rest(edit letters, group_of(letters, index).first, distance, stops)
  proof spacing_is_enough(old letters, letters)
}

fn lift_with_rest(edit letters: [Letter], index: Int, form: Form, distance: Int, stops: Span)
    fails Refusal {
  proved require keeps_the_rules(letters)
  claim may_reshape(old letters, index, form) == (succeeds or fails :crowded)
  claim if succeeds {
    is_as_asked(old letters, :lift_with_rest(index, form, distance), letters)
      and changes_only_gap(old letters, letters, index)
      and if is_within(old letters, stops) { is_within(letters, stops) }
  }

  _ = reshape(edit letters, index, form)
  shift_rest(edit letters, index, distance, stops)
  if right_edge(letters) > stops.right { fail Refusal.crowded }
}

// Shifts each side away from a run that has changed, even past a margin, and then brings back a
// line that has left the picture.
fn shift_sides_in_sight(edit letters: [Letter], changed: Run, stone: Stone) {
  claim is_slid(old letters, letters)
  claim if needs_only_spacing(old letters) { keeps_the_rules(letters) }
  claim if is_spaced_in_parts(old letters, changed) {
    fills(letters, stone.reach()) or is_opened_as_needed(old letters, letters)
  }

  shift_sides_away(edit letters, changed)
  shift_back_or_push_in(edit letters, stone.reach())
  proof spacing_is_enough(old letters, letters)
}

fn reshape(edit letters: [Letter], index: Int, form: Form) -> Run fails Refusal {
  proved require keeps_the_rules(letters)
  claim succeeds == may_reshape(old letters, index, form)
  claim never fails :crowded
  claim if succeeds {
    is_as_asked(old letters, :reshape(index, form), letters) and needs_only_spacing(letters)
  }

  claim if succeeds {
    is_spaced_in_parts(letters, result) and every i, was in old letters { letters[i].x == was.x }
  }

  if shares_a_stem(letters, index) { fail Refusal.joined }
  if form == :tall { fail Refusal.not_joined }
  letters[index] = letters[index].in_form(form) else fail Refusal.not_a_letter
  if form.is_small {
    if is_small_at(letters, index - 1) or is_small_at(letters, index + 1) {
      fail Refusal.beside_small
    }

    if letters.count(letter => letter.is_small()) > most_small(letters.size) {
      fail Refusal.too_many_small
    }
  }

  Run { first: index, end: index + 1 }
}

fn join(edit letters: [Letter], index: Int) -> Run fails Refusal {
  proved require keeps_the_rules(letters)
  claim succeeds == may_join(old letters, index)
  claim if succeeds { is_as_asked(old letters, :join(index), letters) }
  claim if succeeds {
    changes_only_gap(old letters, letters, index) and is_spaced_in_parts(letters, result)
  }

  claim if succeeds
      and not is_in_a_join(old letters, index - 1)
      and not is_in_a_join(old letters, index) {
    needs_only_spacing(letters)
  }

  offset = offset_to_join(letters, index)
  letters[index].is_joined = true
  resize_for_joins(edit letters)
  prove every i, was in old letters { i == index - 1 or i == index or identical(letters[i], was) }
  prove letters[index - 1].shape.right_upright is some(a)
    and letters[index].shape.left_upright is some(b)
    and offset == a - b
  shift_to_offset(edit letters, index, offset)
  proof same_small_letters(old letters, letters)
  group_of(letters, index)
}

fn offset_to_join(letters: [Letter], index: Int) -> Int fails Refusal {
  claim succeeds == may_join(letters, index)
  claim if succeeds {
    result
      == (letters[index - 1].shape.right_upright else 0)
        - (letters[index].shape.left_upright else 0)
  }

  if not 0 < index < letters.size { fail Refusal.no_uprights }
  if is_small_at(letters, index - 1) or is_small_at(letters, index) { fail Refusal.small_join }
  (earlier, later) = (ready_to_join(letters[index - 1]), ready_to_join(letters[index]))
  if earlier.shape.right_upright is none or later.shape.left_upright is none {
    fail Refusal.no_uprights
  }

  offset = joined_offset(earlier, later) else fail Refusal.one_stem
  if has_one_stem(earlier) and earlier.is_joined { fail Refusal.stem_taken }
  if has_one_stem(later) and is_joined_at(letters, index + 1) { fail Refusal.stem_taken }
  offset
}

fn part(edit letters: [Letter], index: Int) -> Run {
  proved require keeps_the_rules(letters)
  claim is_as_asked(old letters, :part(index), letters) and needs_only_spacing(letters)
  claim keeps_the_other_gaps(old letters, :part(index), letters)
  claim changes_only_gap(old letters, letters, index) and is_spaced_in_parts(letters, result)
  claim (old letters)[index].is_joined or identical(letters, old letters)

  if not letters[index].is_joined { return group_of(letters, index) }
  letters[index].is_joined = false
  resize_for_joins(edit letters)
  closest = least_offset(letters[index - 1].shape.value, letters[index].shape.value)
  shift_to_offset(edit letters, index, closest + parting_room)

  // The wall is between every two letters, and not just this pair.
  open_gap(edit letters, index)
  proof same_small_letters(old letters, letters)
  Run { first: group_of(letters, index - 1).first, end: group_of(letters, index).end }
}

// Whether a letter and the one before it turn compatible uprights to each other.
pub fn can_join(letters: [Letter], index: Int) -> Bool {
  claim result == may_join(letters, index)

  _ = offset_to_join(letters, index) catch _ { return false }
  true
}

// The small form that lets a letter's neighbors come closest, by going deepest into their hollows.
pub fn best_tuck(letters: [Letter], index: Int) -> Form {
  forms = [Form.middle, Form.low, Form.high]
  forms.min_by(form => room_needed(letters, index, form)) else :middle
}

fn room_needed(letters: [Letter], index: Int, form: Form) -> Int {
  small = letters[index].in_form(form) else return 0
  before = letters.get(index - 1).map(it => least_offset(it.shape.value, small.shape.value))
  after = letters.get(index + 1).map(it => least_offset(small.shape.value, it.shape.value))
  (before else 0) + (after else 0)
}

fn has_one_stem(letter: Letter) -> Bool { letter.shape.left_upright == letter.shape.right_upright }
fn is_small_at(letters: [Letter], index: Int) -> Bool { letters.get(index)?.is_small() else false }
