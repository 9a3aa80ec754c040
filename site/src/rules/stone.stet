import ./inscription { Inscription }
import ./letter { Letter, left_edge, right_edge }
import ./phrase { most_lines }
import ./wall { wall }
import ../lettering/shape { Span, row_count }

// From the top of one line's capitals to the top of the next's. That leaves room between them for a
// join button and the flag.
const line_pitch = 178

type LineCount = Int where 1 <= it <= most_lines

// The face that can be carved runs from 0 to `width`. While they're being set out, letters may hang
// past either margin, by as much as `overhang`.
pub data Stone { width: Int, overhang: Int, line_count: LineCount = 1 } where overhang >= 0

// How far down a line is cut. The last is at 0, so a stone with more lines grows upward.
pub fn Stone.top_of(self, line: Int) -> Int { (line + 1 - @line_count) * line_pitch }

// The lines go down evenly, and the lowest row of one is a wall above the highest of the next.
pub proof fn lines_are_apart(stone: Stone, line: u8) {
  spec step = stone.top_of(Int(line) + 1) - stone.top_of(line)
  claim step == stone.top_of(1) - stone.top_of(0) and step - row_count >= wall
}

pub fn Stone.holds(self, letter: Letter) -> Bool {
  claim result == is_between(letter, 0, @width)

  letter.left() >= 0 and letter.right() <= @width
}

// A line fits if no part of any letter is off the face, and only then.
pub fn Stone.fits(self, letters: [Letter]) -> Bool {
  claim result == are_between(letters, 0, @width)

  letters.all(letter => @holds(letter))
}

pub fn Stone.keeps_in_sight(self, letters: [Letter]) -> Bool {
  claim result == are_between(letters, -@overhang, @width + @overhang)

  reach = @reach()
  letters.all(letter => letter.left() >= reach.left and letter.right() <= reach.right)
}

pub fn Stone.fits_all(self, lines: [Inscription]) -> Bool {
  claim result == are_all_between(lines, 0, @width)

  lines.all(line => @fits(line.letters))
}

// Which lines don't fit.
pub fn Stone.misfits(self, lines: [Inscription]) -> List<Int> {
  claim result
    == range_list(0, lines.size).filter(n => not are_between(lines[n].letters, 0, @width))

  var found = List<Int>()
  for n, line in lines {
    if not @fits(line.letters) { found.push(n) }
  }

  found
}

pub fn Stone.keeps_all_in_sight(self, lines: [Inscription]) -> Bool {
  claim result == are_all_between(lines, -@overhang, @width + @overhang)

  lines.all(line => @keeps_in_sight(line.letters))
}

pub spec fn are_all_between(lines: [Inscription], left: Int, right: Int) -> Bool {
  every line in lines { are_between(line.letters, left, right) }
}

pub spec fn are_between(letters: [Letter], left: Int, right: Int) -> Bool {
  opaque

  claim result == every letter in letters {
    left <= letter.x + letter.shape.left and letter.x + letter.shape.right <= right
  }

  every letter in letters { is_between(letter, left, right) }
}

spec fn is_between(letter: Letter, left: Int, right: Int) -> Bool {
  every row in letter.shape.rows {
    if row is some(span) {
      letter.x + span.left >= left and letter.x + span.right <= right
    }
  }
}

pub fn Stone.reach(self) -> Span { Span { left: -@overhang, right: @width + @overhang } }

// How far these letters can be slid. An end that's been brought onto the stone stops at its margin.
pub fn Stone.stops(self, letters: [Letter]) -> Span {
  claim -@overhang <= result.left <= 0 and @width <= result.right <= @width + @overhang
  claim if are_between(letters, -@overhang, @width + @overhang) {
    are_between(letters, result.left, result.right)
  }

  claim if not letters.is_empty() and are_between(letters, 0, @width) {
    result == Span { left: 0, right: @width }
  }

  Span {
    left: if left_edge(letters) >= 0 { 0 } else { @reach().left },
    right: if right_edge(letters) <= @width { @width } else { @reach().right },
  }
}
