// A line of letters that keeps the carver's rules. The page holds nothing else, so whatever is done
// to the letters, it never shows a line that breaks one.
import ./letter { Letter }
import ./wall { has_room, least_step, leaves_wall }
import ../lettering/shape { form_to_join, is_one_stem, joins_leftward, joins_rightward }

pub type Inscription { pub readonly letters: List<Letter> }
  claim is_in_reading_order(@letters)
  claim joins_only_uprights(@letters)
  claim has_only_joined_tall_letters(@letters)
  claim leaves_every_wall(@letters)
  claim has_few_small_letters(@letters)

pub spec fn keeps_the_rules(letters: [Letter]) -> Bool {
  is_in_reading_order(letters)
    and joins_only_uprights(letters)
    and has_only_joined_tall_letters(letters)
    and leaves_every_wall(letters)
    and has_few_small_letters(letters)
}

spec fn is_in_reading_order(letters: [Letter]) -> Bool {
  every j in 0..letters.size {
    every i in 0..j { letters[j].x - letters[i].x >= 8 }
  }
}

pub spec fn joins_only_uprights(letters: [Letter]) -> Bool {
  every j in 0..letters.size {
    if letters[j].is_joined { j > 0 and share_an_upright(letters[j - 1], letters[j]) }
  }
}

// Both are full size, except that an I is tall.
spec fn share_an_upright(earlier: Letter, later: Letter) -> Bool {
  are_compatible(earlier.shape.mark, later.shape.mark)
    and earlier.shape.form == form_to_join(earlier.shape.mark)
    and later.shape.form == form_to_join(later.shape.mark)
    and uprights_coincide(earlier, later)
}

pub spec fn are_compatible(earlier: Char, later: Char) -> Bool {
  joins_rightward(earlier)
    and joins_leftward(later)
    and not (is_one_stem(earlier) and is_one_stem(later))
}

spec fn uprights_coincide(earlier: Letter, later: Letter) -> Bool {
  earlier.shape.right_upright is some(a)
    and later.shape.left_upright is some(b)
    and earlier.x + a == later.x + b
}

pub spec fn has_only_joined_tall_letters(letters: [Letter]) -> Bool {
  every i, letter in letters {
    if letter.shape.form == :tall { letter.shape.mark == 'I' and is_in_a_join(letters, i) }
  }
}

pub spec fn is_in_a_join(letters: [Letter], i: Int) -> Bool {
  letters[i].is_joined or (i + 1 < letters.size and letters[i + 1].is_joined)
}

// This is about every two letters, since those on each side of a small one can meet over its head.
spec fn leaves_every_wall(letters: [Letter]) -> Bool {
  every j in 0..letters.size {
    every i in 0..j {
      (i == j - 1 and letters[j].is_joined)
        or leaves_wall(letters[i].shape.value, letters[j].shape.value, letters[j].x - letters[i].x)
    }
  }
}

// Shrinking every letter would make any phrase fit. And two small letters side by side could be
// stacked, which would hide their order.
pub spec fn has_few_small_letters(letters: [Letter]) -> Bool {
  4 * letters.count(letter => letter.is_small()) <= letters.size + 3
    and every j in 1..letters.size { not (letters[j - 1].is_small() and letters[j].is_small()) }
}

pub fn most_small(letter_count: Size) -> Int { letter_count.ceil_div(4) }

// Accepts the letters if they keep every rule, and only then.
pub fn Inscription.of(letters: [Letter]) -> Inscription? {
  claim (result is not none) == keeps_the_rules(letters)
  claim if result is some(accepted) { identical(accepted.letters, letters.list()) }

  if not (are_forms_allowed(letters) and are_places_allowed(letters)) { return none }
  Inscription { letters: letters.list() }
}

fn are_forms_allowed(letters: [Letter]) -> Bool {
  claim result == (has_only_joined_tall_letters(letters) and has_few_small_letters(letters))

  for i, letter in letters {
    if letter.shape.form == :tall and not shares_a_stem(letters, i) { return false }
    if i > 0 and letters[i - 1].is_small() and letter.is_small() { return false }
  }

  letters.count(letter => letter.is_small()) <= most_small(letters.size)
}

fn are_places_allowed(letters: [Letter]) -> Bool {
  claim result
    == (is_in_reading_order(letters)
      and joins_only_uprights(letters)
      and leaves_every_wall(letters))

  if letters.first() is some(first) and first.is_joined { return false }
  for j in 1..letters.size {
    if not follows(letters[j - 1], letters[j]) { return false }
    for i in 0..j - 1 {
      if not is_clear(letters[i], letters[j]) { return false }
    }
  }

  true
}

// Accepts a new arrangement if it keeps the rules and still spells the same thing, and only then.
pub fn Inscription.rearranged(self, letters: [Letter]) -> Inscription? {
  claim (result is not none) == (keeps_the_rules(letters) and spell_alike(letters, @letters))
  claim if result is some(accepted) {
    spells_the_same(accepted, self) and identical(accepted.letters, letters.list())
  }

  if @is_spelled_by(letters) { Inscription.of(letters) } else { none }
}

pub fn Inscription.is_spelled_by(self, letters: [Letter]) -> Bool {
  claim result == spell_alike(letters, @letters)

  if letters.size != @letters.size { return false }
  for i, letter in letters {
    if letter.shape.mark != @letters[i].shape.mark { return false }
  }

  true
}

pub spec fn spells_the_same(a: Inscription, b: Inscription) -> Bool {
  spell_alike(a.letters, b.letters)
}

pub spec fn spell_alike(a: [Letter], b: [Letter]) -> Bool {
  a.size == b.size and every i in 0..a.size { a[i].shape.mark == b[i].shape.mark }
}

pub fn Inscription.small_count(self) -> Int { @letters.count(letter => letter.is_small()) }

pub fn is_joined_at(letters: [Letter], index: Int) -> Bool {
  letters.get(index)?.is_joined else false
}

pub fn shares_a_stem(letters: [Letter], index: Int) -> Bool {
  is_joined_at(letters, index) or is_joined_at(letters, index + 1)
}

// How far apart two letters' middles are when they share an upright, if they can.
pub fn joined_offset(earlier: Letter, later: Letter) -> Int? {
  offset = (try earlier.shape.right_upright) - (try later.shape.left_upright)
  if offset >= least_step { offset } else { none }
}

fn follows(earlier: Letter, later: Letter) -> Bool {
  claim result
    == if later.is_joined { share_an_upright(earlier, later) } else { leave_room(earlier, later) }
  claim if result { later.x - earlier.x >= 8 }

  if later.is_joined {
    joined_offset(earlier, later) == later.x - earlier.x
  } else {
    is_clear(earlier, later)
  }
}

spec fn leave_room(earlier: Letter, later: Letter) -> Bool {
  later.x - earlier.x >= 8
    and leaves_wall(earlier.shape.value, later.shape.value, later.x - earlier.x)
}

fn is_clear(earlier: Letter, later: Letter) -> Bool {
  has_room(earlier.shape.value, later.shape.value, later.x - earlier.x)
}
