// What a join does to its letters' size. An I is tall for as long as it's joined, and no other
// letter changes.
import ./inscription { is_in_a_join, keeps_the_rules, shares_a_stem }
import ./letter { Letter }

// Call this after making, parting or dropping a join.
pub fn resize_for_joins(edit letters: [Letter]) {
  claim every i, was in old letters { is_resized(was, letters[i], is_in_a_join(old letters, i)) }
  claim if keeps_the_rules(old letters) { identical(letters, old letters) }

  for i in 0..letters.size {
    form = letters[i].shape.form
    is_joined = shares_a_stem(letters, i)
    if form == :full and is_joined { letters[i] = ready_to_join(letters[i]) }
    if form == :tall and not is_joined { letters[i] = at_full_size(letters[i]) }
  }
}

// Only an I has a tall form.
pub fn ready_to_join(letter: Letter) -> Letter {
  claim if letter.shape.mark == 'I' {
    result.shape.mark == 'I'
      and result.shape.form == :tall
      and result.x == letter.x
      and result.is_joined == letter.is_joined
  } else {
    identical(result, letter)
  }

  letter.in_form(:tall) else letter
}

fn at_full_size(letter: Letter) -> Letter { letter.in_form(:full) else letter }

spec fn is_resized(was: Letter, now: Letter, is_joined: Bool) -> Bool {
  if was.shape.mark == 'I' and was.shape.form == (if is_joined { :full } else { :tall }) {
    now.shape.mark == 'I'
      and now.shape.form == (if is_joined { :tall } else { :full })
      and now.x == was.x
      and now.is_joined == was.is_joined
  } else {
    identical(now, was)
  }
}
