import ../lettering/shape { Form, Shape }

// A letter in its place. `x` is its middle, and `is_joined` says that it shares an upright with the
// letter before it.
pub data Letter { shape: Frozen<Shape>, x: Int, is_joined: Bool = false }

pub fn Letter.of(mark: Char, x: Int, form: Form = :full) -> Letter? {
  Letter { shape: Frozen.of(try Shape.of(mark, form)), x }
}

pub fn Letter.left(self) -> Int { @x + @shape.left }
pub fn Letter.right(self) -> Int { @x + @shape.right }

pub fn Letter.is_small(self) -> Bool {
  claim result == (@shape.form is :high | :middle | :low)

  @shape.form.is_small
}

// The same letter in the same place, if it comes in that form.
pub fn Letter.in_form(self, form: Form) -> Letter? {
  Letter { ..self, shape: Frozen.of(try Shape.of(@shape.mark, form)) }
}

pub fn left_edge(letters: [Letter]) -> Int {
  claim every letter in letters { result <= letter.x + letter.shape.left }
  claim letters.is_empty() or any letter in letters { result == letter.x + letter.shape.left }

  letters.map(letter => letter.left()).min() else 0
}

pub fn right_edge(letters: [Letter]) -> Int {
  claim every letter in letters { result >= letter.x + letter.shape.right }
  claim letters.is_empty() or any letter in letters { result == letter.x + letter.shape.right }

  letters.map(letter => letter.right()).max() else 0
}

pub fn length(letters: [Letter]) -> Int { right_edge(letters) - left_edge(letters) }
