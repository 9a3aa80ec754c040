// Letters, lines and commissions for any test, and ways to change them. None of it needs a page.
import ./lettering/shape { Form, Shape }
import ./rules/commission { Commission }
import ./rules/inscription { Inscription }
import ./rules/letter { Letter }
import ./rules/moves { Move, apply }
import ./rules/phrase { Phrase }
import ./rules/setting { after_move }
import ./rules/stone { Stone }

pub const all_marks = "ABCDEFGHIJKLMNOPQRSTUVWXYZ0123456789&.,':-!?·"

pub fn shape_of(mark: Char, form: Form = :full) -> Shape {
  Shape.of(mark, form) else panic("there's no {form.name} {mark}")
}

pub fn letter_at(mark: Char, x: Int, form: Form = :full) -> Letter {
  Letter.of(mark, x, form) else panic("there's no {form.name} {mark}")
}

// The letters of a word, this far apart from middle to middle.
pub fn spaced(word: Str, pitch: Int = 150) -> Inscription {
  marks = word.chars.list()
  letters = List.filled_by(marks.size, i => letter_at(marks[i], i * pitch))
  Inscription.of(letters) else panic("{word} is too tight")
}

pub fn commission_for(typed: Str) -> Commission { Commission.of(Phrase.read(typed)) }

// A small letter is in lower case, and a plus sign is a join.
pub fn sketch(line: Inscription) -> Text {
  marks = line.letters.map(letter => {
    mark = "{letter.shape.mark}"
    (if letter.is_joined { "+" } else { "" })
      + if letter.is_small() { mark.lower_ascii() } else { mark }
  })

  marks.join("")
}

// From each letter's middle to the next's.
pub fn steps(line: Inscription) -> List<Int> {
  List.filled_by(line.letters.size - 1, i => line.letters[i + 1].x - line.letters[i].x)
}

pub const wide_stone = Stone { width: 5000, overhang: 200 }

pub fn after(line: Inscription, moves: [Move], stone: Stone = wide_stone) -> Inscription {
  var result = copy line
  for move in moves { result = apply(result, move, stone) }
  result
}

// The same, but a move that the rules refuse is skipped.
pub fn after_trying(line: Inscription, moves: [Move], stone: Stone = wide_stone) -> Inscription {
  var result = copy line
  for move in moves {
    result = apply(result, move, stone) catch _ { continue }
  }

  result
}

// A move that a test draws at random, for whichever letter it picks.
pub type Whim = slide(i16) | slide_rest(i16) | reshape(Form) | join | part

pub fn move_for(whim: Whim, index: Int) -> Move {
  match whim {
    :slide(distance) => :slide(index, Int(distance))
    :slide_rest(distance) => :slide_rest(index, Int(distance))
    :reshape(form) => :reshape(index, form)
    :join => :join(index)
    :part => :part(index)
  }
}

// Each whim picks a line and a letter. One that the rules refuse is skipped.
pub fn after_whims(
  from: [Inscription],
  whims: [(u8, u8, Whim)],
  stone: Stone,
) -> List<Inscription> {
  var lines = from.list()
  for (line, index, whim) in whims {
    n = Int(line) % lines.size
    move = move_for(whim, Int(index) % lines[n].letters.size)
    lines = after_move(lines, n, move, stone) catch _ { continue }
  }

  lines
}

// Puts one of `marks` in the place of one of the title's letters. This is none if `place` picks a
// space or a slash.
pub fn with_one_letter_changed(job: Commission, place: Int, marks: Str, pick: u8) -> Commission? {
  (title, at) = (job.title, place % job.title.size)
  if title[at] is ' ' | '/' { return none }
  commission_for("{title[..at]}{Char(marks[Int(pick) % marks.size])}{title[at + 1..]}")
}
