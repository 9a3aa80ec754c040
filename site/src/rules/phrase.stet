// Turns whatever someone types into marks that can be carved.
import unicode
import ../lettering/figures { word_point }
import ../lettering/shape { can_carve }

pub const longest = 24
pub const most_lines = 3

// Each line's marks are in the order that they were typed. `left_out` has those that there's no
// design for.
pub type Phrase { pub readonly lines: List<List<Char>>, pub readonly left_out: List<Char> }
  claim 1 <= @lines.size <= most_lines
  claim every marks in @lines { 1 <= marks.size <= longest }
  // A point stands only between two words, as a space does once it's been read. Otherwise the
  // phrase's text would read back as another phrase, and its draft couldn't be found.
  claim every marks in @lines { has_points_only_between_words(marks) }

spec fn has_points_only_between_words(marks: [Char]) -> Bool {
  every i, mark in marks {
    if mark == word_point { 0 < i < marks.size - 1 and marks[i - 1] != word_point }
  }
}

spec fn without_points(marks: [Char]) -> [Char] { marks.filter(mark => mark != word_point) }

spec fn spelling_of(word: Str) -> [Char] {
  unicode.nfc(word).chars.list().flat_map(c => spell(c) else [])
}

spec fn spelling_of_line(typed: Str) -> [Char] {
  without_points(unicode.words(typed).flat_map(word => spelling_of(word)))
}

// A line's `number` is counted from 1, among those that have something to carve.
pub type Problem =
  | blank
  | unknown_marks
  | too_many_lines(count: Int)
  | too_long(number: Int, size: Int)

pub fn Problem.reason(self) -> Text {
  match self {
    :blank => "Type a name or a few words first."
    :unknown_marks => "This carver knows only the Latin alphabet, digits and a little punctuation."
    :too_many_lines(count) =>
      "That comes to {count} lines, and the tallest stone takes {most_lines}."
    :too_long(number, size) => "Line {number} comes to {size} letters and spaces, and the longest stone takes {longest}. A slash (/) starts a new line."
  }
}

pub fn Phrase.read(typed: Str) -> Phrase fails Problem {
  // What's typed between two slashes is a line, unless it has nothing to carve.
  spec spelled = typed.split('/').list().map(it => spelling_of_line(it)).filter(it => it.size > 0)
  claim if succeeds { result.lines.map(marks => without_points(marks)) == spelled }
  claim (fails :too_many_lines(_)) == (spelled.size > 3)

  var lines = List<List<Char>>(), left_out = List<Char>()
  pieces = typed.split('/').list()
  for at, piece in pieces {
    invariant lines.map(it => without_points(it))
      == pieces[..at].map(it => spelling_of_line(it)).filter(it => it.size > 0)

    marks = read_line(piece, edit left_out)
    if not marks.is_empty() { lines.push(marks) }
  }

  if lines.is_empty() {
    fail if left_out.is_empty() { Problem.blank } else { Problem.unknown_marks }
  }

  if lines.size > most_lines { fail Problem.too_many_lines(lines.size) }
  for n, marks in lines {
    if marks.size > longest { fail Problem.too_long(n + 1, marks.size) }
  }

  Phrase { lines, left_out }
}

fn read_line(typed: Str, edit left_out: List<Char>) -> List<Char> {
  // Whatever each character is spelled as is carved, in the order typed, and nothing else is.
  claim without_points(result) == spelling_of_line(typed)
  claim has_points_only_between_words(result)
  claim result.is_empty() == (spelling_of_line(typed).size == 0)

  var carved = List<Char>()
  words = unicode.words(typed)
  for at, word in words {
    invariant without_points(carved) == without_points(words[..at].flat_map(it => spelling_of(it)))

    spec before = carved
    typed_chars = unicode.nfc(word).chars.list()
    for i, c in typed_chars {
      invariant carved == before + typed_chars[..i].flat_map(it => spell(it) else [])

      if spell(c) is some(spelled) { carved.extend(spelled) } else { left_out.push_unique(c) }
    }

    carved.push(word_point)
  }

  without_stray_points(carved)
}

fn without_stray_points(marks: [Char]) -> List<Char> {
  claim has_points_only_between_words(result)
  claim without_points(result) == without_points(marks)

  var kept = List<Char>()
  for i, mark in marks {
    if mark == word_point { continue }
    if not kept.is_empty() and marks[i - 1] == word_point { kept.push(word_point) }
    kept.push(mark)
  }

  kept
}

// The phrase with ordinary spaces and slashes, which reads back as the same phrase.
pub fn Phrase.text(self) -> Text { @lines.map(marks => line_text(marks)).join(" / ") }

fn line_text(marks: [Char]) -> Text {
  marks.map(mark => if mark == word_point { " " } else { "{mark}" }).join("")
}

pub fn Phrase.apology(self) -> Text? {
  if @left_out.is_empty() { return none }
  "The carver has no design for {@left_out.map(mark => "{mark}").join(" ")} and has left that out."
}

// The capitals for one character, without its accents.
fn spell(c: Char) -> List<Char>? {
  bare = unicode.upper(unicode.nfkd("{c}")).chars.list().filter(part => not is_accent(part))
  marks = bare.flat_map(part => (stand_in(part) else "{part}").chars.list())
  if marks.all(can_carve) { marks } else { none }
}

fn is_accent(c: Char) -> Bool {
  unicode.mark_category(c) is not none or unicode.is_default_ignorable(c)
}

table stand_in(c: Char) -> Text? {
  'Æ'                      => "AE"
  'Œ'                      => "OE"
  'Ø'                      => "O"
  'Ł'                      => "L"
  'Đ' or 'Ð'               => "D"
  'Þ'                      => "TH"
  'ẞ'                      => "SS"
  'Ħ'                      => "H"
  'Ŧ'                      => "T"
  'Ə'                      => "A"
  'Ɛ'                      => "E"
  'Ɔ'                      => "O"
  'Ɓ'                      => "B"
  'Ɗ'                      => "D"
  'Ƙ'                      => "K"
  'Ƴ'                      => "Y"
  'Ŋ'                      => "NG"
  '’' or '‘' or 'ʼ' or 'ʻ' => "'"
  '–' or '—' or '‐'        => "-"
  else                     => none
}
