// Why a move's result keeps the rules.
part of moves

// The letters keep every rule, except that their groups may be too close together.
spec fn needs_only_spacing(letters: [Letter]) -> Bool {
  inscription.joins_only_uprights(letters)
    and inscription.has_only_joined_tall_letters(letters)
    and inscription.has_few_small_letters(letters)
    and every j in 0..letters.size {
      every i in 0..j - 1 {
        if are_one(letters, i, j) { are_clear(letters[i], letters[j], 0) }
      }
    }
}

proof fn spacing_is_enough(before: [Letter], after: [Letter]) {
  require is_slid(before, after) and is_spaced(after)
  claim if needs_only_spacing(before) { keeps_the_rules(after) }

  if needs_only_spacing(before) {
    sliding_keeps_groups(before, after)
    prove every j in 0..after.size {
      every i in 0..j {
        (i == j - 1 and after[j].is_joined) or are_clear(after[i], after[j], 0)
      }
    }
  }
}

proof fn sliding_keeps_groups(before: [Letter], after: [Letter]) {
  require is_slid(before, after) and needs_only_spacing(before)
  claim needs_only_spacing(after)

  same_small_letters(before, after)
  prove every j in 0..before.size {
    every i in 0..j {
      if are_one(before, i, j) { after[j].x - before[j].x == after[i].x - before[i].x }
    }
  } by {
    group_moves_as_one(before, after, i, j)
  }
}

proof fn group_moves_as_one(before: [Letter], after: [Letter], i: Int, j: Int) {
  require 0 <= i <= j < before.size and is_slid(before, after) and are_one(before, i, j)
  claim after[j].x - before[j].x == after[i].x - before[i].x

  if i < j { group_moves_as_one(before, after, i, j - 1) }
}

proof fn same_small_letters(before: [Letter], after: [Letter]) {
  require after.size == before.size
    and every i, was in before { after[i].is_small() == was.is_small() }
  claim inscription.has_few_small_letters(after) == inscription.has_few_small_letters(before)
}

proof fn pushes_make_a_slide(
  before: [Letter],
  asked: [Letter],
  pushed: [Letter],
  after: [Letter],
  held: Run,
  distance: Int,
  stops: Span,
) {
  require pushing.is_whole(before, held) and is_spaced(before) and is_within(before, stops)
  require is_shifted(before, asked, held, distance)
  require pushing_specs.is_pushed_aside(asked, pushed, held)
    and pushing_specs.is_pushed_in(pushed, after, stops)
  claim slides_well(before, after, held, distance, stops)

  prove is_slid(before, asked) and is_slid(asked, before) and is_slid(pushed, before)
  prove pushing_specs.is_spaced_but_for(asked, held)
  prove every i, was in before {
    if distance >= 0 { pushed[i].x >= was.x } else { pushed[i].x <= was.x }
  }

  prove every i, was in before { is_on_the_way(after[i].x, pushed[i].x, was.x) }
}
