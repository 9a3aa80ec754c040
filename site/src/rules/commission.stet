// A phrase to carve, and the stone that's too short for it.
import ./evenness { Percent }
import ./inscription { Inscription }
import ./letter { Letter, length }
import ./master
import ./moss { Survey }
import ./phrase { Phrase }
import ./setting { centered, have_the_same_letters, is_centered, lengths }
import ./stone { Stone, are_all_between, are_between }

// The commissions that are waiting, from the easiest to the hardest.
pub const order_book: List<Text> = [
  "CORNELIA", "VALENTINA", "CLEOPATRA", "CONSTANTINE", "FESTINA LENTE",
]

// The next commission in the book, which starts again after the last one or someone's own phrase.
pub fn order_after(title: Text) -> Text {
  order_book[((order_book.find(title) else -1) + 1) % order_book.size]
}

// Room to slide an end of the first draft a little further out.
const spare_overhang = 20

// In the first draft, no two letters' boxes are closer than this.
const draft_gap = 12

pub type Commission {
  pub readonly title: Text,
  pub readonly stone: Stone,
  pub readonly first_draft: List<Inscription>,
  pub readonly masters: List<Inscription>,
  pub readonly masters_score: Percent,
}
  claim @stone.line_count == @first_draft.size
  // The master's setting shows that the phrase can be made to fit, with 10 mm to spare.
  claim have_the_same_letters(@masters, @first_draft)
  claim just_fit(@masters, @stone.width)

spec fn just_fit(lines: [Inscription], width: Int) -> Bool {
  are_all_between(lines, 5, width - 5)
    and not are_all_between(lines, 6, width - 5)
    and not are_all_between(lines, 5, width - 6)
}

pub fn Commission.of(phrase: Phrase) -> Commission {
  claim spells_all(result.first_draft, phrase)
  claim every line in result.first_draft { is_centered(line.letters, result.stone.width) }
  claim result.stone.keeps_all_in_sight(result.first_draft)

  (masters, width) = set_by_master(phrase)
  draft = each_as_if_alone(phrase, width)
  overhang = max((lengths(draft).max() else 0) - width, 0).ceil_div(2) + spare_overhang
  Commission {
    title: phrase.text(),
    stone: Stone { width, overhang, line_count: draft.size },
    first_draft: centered(draft, width),
    masters,
    masters_score: Survey.of(masters).score,
  }
}

// The master's setting, and the width of the face that he centers it on.
fn set_by_master(phrase: Phrase) -> (List<Inscription>, Int) {
  claim spells_all(result.0, phrase) and just_fit(result.0, result.1)

  lines = master.set_out(phrase.lines.map(marks => evenly_boxed(marks, draft_gap)))
  width = master.face_for(lengths(lines))
  set = centered(lines, width)

  // The longest line is the one that comes closest to the margins.
  spec longest = lengths(lines).find(width - 10) else 0
  prove length(lines[longest].letters) == width - 10
  prove not set[longest].letters.is_empty()
  prove not are_between(set[longest].letters, 6, width - 5)
    and not are_between(set[longest].letters, 5, width - 6)
  (set, width)
}

// Each line starts spaced as it would be on a stone of its own.
fn each_as_if_alone(phrase: Phrase, width: Int) -> List<Inscription> {
  claim spells_all(result, phrase)

  phrase.lines.map(marks => {
    too_long_for(marks, if phrase.lines.size == 1 { width } else { width_alone(marks) })
  })
}

fn width_alone(marks: [Char]) -> Int {
  master.face_for(lengths(master.set_out([evenly_boxed(marks, draft_gap)])))
}

// A draft that's at least a tenth too long, unless it has only one letter.
fn too_long_for(marks: [Char], width: Int) -> Inscription {
  claim spells(result, marks)

  missing = width + width / 10 - length(evenly_boxed(marks, draft_gap).letters)
  evenly_boxed(marks, draft_gap + max(missing, 0).ceil_div(max(marks.size - 1, 1)))
}

// A beginner's spacing, with the same distance between each letter's box and the next.
fn evenly_boxed(marks: [Char], gap: Int) -> Inscription {
  claim spells(result, marks)

  var letters = List<Letter>(), left = 0
  for mark in marks {
    var letter = Letter.of(mark, 0) else panic("a phrase has a mark with no design")
    letter.x = left - letter.shape.left
    left = letter.right() + gap
    letters.push(letter)
  }

  Inscription.of(letters) else panic("the first draft broke a rule")
}

spec fn spells_all(lines: [Inscription], phrase: Phrase) -> Bool {
  lines.size == phrase.lines.size and every n, marks in phrase.lines { spells(lines[n], marks) }
}

spec fn spells(line: Inscription, marks: [Char]) -> Bool {
  line.letters.size == marks.size
    and every i, letter in line.letters { letter.shape.mark == marks[i] }
}
