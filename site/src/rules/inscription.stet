// A line of letters that keeps the carver's rules. The page holds nothing else, so whatever is done
// to the letters, it never shows a line that breaks one.
import ./letter { Letter }
import ./wall { has_room, least_step, leaves_wall }

pub type Inscription { pub readonly letters: List<Letter> }
  claim is_in_reading_order(@letters)
  claim joins_only_uprights(@letters)
  claim leaves_every_wall(@letters)
  claim has_few_small_letters(@letters)

spec fn is_in_reading_order(letters: [Letter]) -> Bool {
  every j in 0..letters.size {
    every i in 0..j { letters[j].x - letters[i].x >= least_step }
  }
}

spec fn joins_only_uprights(letters: [Letter]) -> Bool {
  every j in 0..letters.size {
    if letters[j].is_joined { j > 0 and uprights_coincide(letters[j - 1], letters[j]) }
  }
}

spec fn uprights_coincide(earlier: Letter, later: Letter) -> Bool {
  earlier.shape.right_upright is some(a)
    and later.shape.left_upright is some(b)
    and earlier.x + a == later.x + b
}

// This is about every two letters, since those on each side of a small one can meet over its head.
spec fn leaves_every_wall(letters: [Letter]) -> Bool {
  every j in 0..letters.size {
    every i in 0..j {
      (i == j - 1 and letters[j].is_joined)
        or leaves_wall(letters[i].shape.value, letters[j].shape.value, letters[j].x - letters[i].x)
    }
  }
}

// Shrinking every letter would make any phrase fit. And two small letters side by side could be
// stacked, which would hide their order.
spec fn has_few_small_letters(letters: [Letter]) -> Bool {
  letters.count(letter => letter.is_small()) <= most_small(letters.size)
    and every j in 1..letters.size { not (letters[j - 1].is_small() and letters[j].is_small()) }
}

pub fn most_small(letter_count: Size) -> Int { letter_count.ceil_div(4) }

// Accepts the letters if they keep every rule, and only then.
pub fn Inscription.of(letters: [Letter]) -> Inscription? {
  claim (result is not none)
    == (is_in_reading_order(letters)
      and joins_only_uprights(letters)
      and leaves_every_wall(letters)
      and has_few_small_letters(letters))
  claim if result is some(accepted) { identical(accepted.letters, letters.list()) }

  if letters.count(letter => letter.is_small()) > most_small(letters.size) { return none }
  if letters.first() is some(first) and first.is_joined { return none }
  for j in 1..letters.size {
    if letters[j - 1].is_small() and letters[j].is_small() { return none }
    if not follows(letters[j - 1], letters[j]) { return none }
    for i in 0..j - 1 {
      if not is_clear(letters[i], letters[j]) { return none }
    }
  }

  Inscription { letters: letters.list() }
}

// Accepts a new arrangement only if it keeps the rules, and still spells the same thing.
pub fn Inscription.rearranged(self, letters: [Letter]) -> Inscription? {
  claim if result is some(accepted) { spells_the_same(accepted, self) }

  if letters.size != @letters.size { return none }
  for i, letter in letters {
    if letter.shape.mark != @letters[i].shape.mark { return none }
  }

  Inscription.of(letters)
}

pub spec fn spells_the_same(a: Inscription, b: Inscription) -> Bool {
  a.letters.size == b.letters.size
    and every i in 0..a.letters.size { a.letters[i].shape.mark == b.letters[i].shape.mark }
}

pub fn Inscription.small_count(self) -> Int { @letters.count(letter => letter.is_small()) }

// How far apart two letters' middles are when they share an upright, if they can.
pub fn joined_offset(earlier: Letter, later: Letter) -> Int? {
  offset = (try earlier.shape.right_upright) - (try later.shape.left_upright)
  if offset >= least_step { offset } else { none }
}

fn follows(earlier: Letter, later: Letter) -> Bool {
  if later.is_joined {
    joined_offset(earlier, later) == later.x - earlier.x
  } else {
    is_clear(earlier, later)
  }
}

fn is_clear(earlier: Letter, later: Letter) -> Bool {
  has_room(earlier.shape.value, later.shape.value, later.x - earlier.x)
}
