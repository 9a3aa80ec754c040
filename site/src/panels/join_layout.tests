import ../rules/inscription { spaced }
import ../rules/moves { after }

const roomy = Frame { left: -500, width: 9000, top: -108, height: 392 }

// A button is this wide on a phone, where a long stone is drawn at its smallest.
const on_a_phone = 54.4

fn pushed_together(word: Str) -> List<Letter> {
  after(spaced(word), [:slide(word.size - 1, -9000)]).letters
}

fn strays(letters: [Letter], diameter: F64) -> List<Int> {
  place_buttons(letters, diameter, roomy).map(((index, box)) => {
    box.middle - between_uprights(letters[index - 1], letters[index])
  })
}

test "the buttons on each side of an I move apart only if they have to, and by the same amount" {
  expect strays(pushed_together("HIL"), 20.0) == [0, 0]
  expect strays(pushed_together("HIL"), on_a_phone) == [-14, 14]
  expect place_buttons(pushed_together("HIL"), on_a_phone, roomy)
    .all(((_, box)) => box.top == below_handles)
}

type Mark = h | i | m | n | t | l
type Word = List<(Mark, Bool)> where 1 <= it.size <= 24
type Diameter = Int where 0 <= it <= 160

test "no button is left out, however large, and at the usual size one row above is enough" (
  word: Word,
  diameter: Diameter,
) {
  var line = spaced(word.map(((mark, _)) => mark.name).join("").upper_ascii())
  for index, (_, wants_join) in word {
    // The rules refuse many of these.
    if wants_join {
      line = after(line, [:join(index)]) catch _ { continue }
    }
  }

  letters = after(line, [:slide(word.size - 1, -9000)]).letters
  expect strays(letters, F64(diameter)).all(stray => stray.abs() <= leeway)
  expect place_buttons(letters, on_a_phone, roomy)
    .all(((_, box)) => box.top >= top_row - box.height)
}
