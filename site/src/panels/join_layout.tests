import ../fixtures { after, after_trying, spaced }
import ../rules/stone { Stone }

const roomy = Frame { left: -500, width: 9000, top: -108, height: 392 }

// A button is this wide on a phone, where a long stone is drawn at its smallest.
const on_a_phone = 54.4

// The word with each join that's wanted and allowed, and its letters pushed right together.
fn pushed_together(word: Str, wants_join: [Bool] = []) -> List<Letter> {
  var line = spaced(word)
  for index, is_wanted in wants_join {
    if is_wanted { line = after_trying(line, [:join(index)]) }
  }

  after(line, [:slide(word.size - 1, -9000)]).letters
}

fn strays(letters: [Letter], diameter: F64) -> List<Int> {
  place_buttons(letters, diameter, roomy).map(((index, box)) => {
    box.middle - between_uprights(letters[index - 1], letters[index])
  })
}

test "the buttons on each side of an I move apart only if they have to, and by the same amount" {
  expect strays(pushed_together("HIL"), 20.0) == [0, 0]
  expect strays(pushed_together("HIL"), on_a_phone) == [-14, 14]
  expect place_buttons(pushed_together("HIL"), on_a_phone, roomy)
    .all(((_, box)) => box.top == below_handles)
}

type Mark = h | i | m | n | t | l
type Word = List<(Mark, Bool)> where 1 <= it.size <= 24
type Diameter = Int where 0 <= it <= 160

fn letters_of(word: Word) -> List<Letter> {
  text = word.map(((mark, _)) => mark.name).join("").upper_ascii()
  pushed_together(text, wants_join: word.map(((_, is_wanted)) => is_wanted))
}

test "no button is left out, however large, and at the usual size one row above is enough" (
  word: Word,
  diameter: Diameter,
) {
  letters = letters_of(word)
  expect strays(letters, F64(diameter)).all(stray => stray.abs() <= leeway)
  expect place_buttons(letters, on_a_phone, roomy)
    .all(((_, box)) => box.top >= top_row - box.height)
}

// A stone of several lines is drawn at 0.041 rem to the unit or more, and a button is 1.7 rem wide.
type Hundredths = Int where 0 <= it <= 4150

fn check_one_row(letters: [Letter], diameter: F64) {
  stone = Stone { width: 0, overhang: 0, line_count: 2 }
  head_of_next_line = stone.top_of(1) - stone.top_of(0) + top_row
  expect place_buttons(letters, diameter, roomy).all(((_, box)) => {
    box.top >= below_handles and box.top + box.height <= head_of_next_line
  })
}

test "on a stone of several lines, every button is between its own line and the next" (
  word: Word,
  diameter: Hundredths,
) {
  letters = letters_of(word)
  check_one_row(letters, 41.5)
  check_one_row(letters, F64(diameter) / 100.0)
}

test "the most crowded buttons stay between their own line and the next, whichever are joined" {
  set_time_limit(120s)
  motif = each("IHI", "INI", "HI", "IHT", "THI", "IHHI", "ILIH", "IPI", "UIH")
  for pattern in 0..16 {
    wanted = List.filled_by(24, i => (pattern >> (i % motif.size)) % 2 == 1)
    check_one_row(pushed_together(motif.repeat(24 / motif.size), wants_join: wanted), 41.5)
  }
}
