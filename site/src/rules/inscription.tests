import ../fixtures { letter_at, spaced }

fn joined(letter: Letter) -> Letter { Letter { ..letter, is_joined: true } }
fn is_accepted(letters: [Letter]) -> Bool { Inscription.of(letters) is not none }

test "letters have to be in order, with a wall between them" {
  expect is_accepted([letter_at('I', 0), letter_at('I', 33)])
  expect not is_accepted([letter_at('I', 0), letter_at('I', 32)])
  expect not is_accepted([letter_at('I', 0), letter_at('I', -200)])
}

test "letters may overlap only where they're joined, upright on upright" {
  expect is_accepted([letter_at('H', 0), joined(letter_at('H', 62))])
  expect not is_accepted([letter_at('H', 0), letter_at('H', 62)])
  expect not is_accepted([letter_at('H', 0), joined(letter_at('H', 63))])
  expect not is_accepted([letter_at('O', 0), joined(letter_at('H', 72))])
  expect not is_accepted([joined(letter_at('H', 0))])
}

test "an I is tall if it's joined on either side, and only then" {
  expect is_accepted([letter_at('H', 0), joined(letter_at('I', 31, :tall))])
  expect is_accepted([letter_at('I', 0, :tall), joined(letter_at('H', 31))])
  expect not is_accepted([letter_at('H', 0), joined(letter_at('I', 31))])
  expect not is_accepted([letter_at('H', 0), letter_at('I', 200, :tall)])
}

test "no three letters share one stem" {
  stem = each(letter_at('I', 0, :tall), letter_at('T', 0))
  for before in "HMNU".chars {
    for behind in "BDEFHKLMNPR".chars {
      first = letter_at(before, -(joined_offset(letter_at(before, 0), stem) else 0))
      last = joined(letter_at(behind, joined_offset(stem, letter_at(behind, 0)) else 0))
      expect is_accepted([first, joined(stem)]) and is_accepted([stem, last])
      expect not is_accepted([first, joined(stem), last])
    }
  }
}

test "two T's can't meet over the small letter between them" {
  (first, small) = (letter_at('T', 0), letter_at('I', 38, :low))
  expect is_accepted([first, small, letter_at('T', 77)])
  expect not is_accepted([first, small, letter_at('T', 76)])
}

test "one letter in four may be small, and not two together" {
  (a, b, c) = (letter_at('A', 0, :low), letter_at('B', 200), letter_at('C', 400, :low))
  expect not is_accepted([a, b, c, letter_at('D', 600)])
  expect is_accepted([a, b, c, letter_at('D', 600), letter_at('E', 800)])
  expect not is_accepted(
    [a, b, c, letter_at('D', 600, :high)] + spaced("EFGHIJKLMN", 900).letters[1..]
  )
}

test "a new arrangement can't change the spelling" {
  expect spaced("ON").rearranged(spaced("ON", 120).letters) is not none
  expect spaced("ON").rearranged(spaced("NO").letters) is none
  expect spaced("ON").rearranged(spaced("O").letters) is none
}
