// A phrase to carve, and the stone that's too short for it.
import ./evenness { Percent }
import ./inscription { Inscription }
import ./letter { Letter, length }
import ./master
import ./moss { Survey }
import ./phrase { Phrase }
import ./setting { centered, have_the_same_letters, lengths }
import ./stone { Stone, are_all_between }

// The commissions that are waiting, from the easiest to the hardest.
pub const order_book: List<Text> = [
  "CORNELIA", "VALENTINA", "CLEOPATRA", "CONSTANTINE", "FESTINA LENTE",
]

// The next commission in the book, which starts again after the last one or someone's own phrase.
pub fn order_after(title: Text) -> Text {
  order_book[((order_book.find(title) else -1) + 1) % order_book.size]
}

// Room to slide an end of the first draft a little further out.
const spare_overhang = 20

// In the first draft, no two letters' boxes are closer than this.
const draft_gap = 12

pub type Commission {
  pub readonly title: Text,
  pub readonly stone: Stone,
  pub readonly first_draft: List<Inscription>,
  pub readonly masters: List<Inscription>,
  pub readonly masters_score: Percent,
}
  claim @stone.line_count == @first_draft.size
  // The master's setting shows that the phrase can be made to fit, with 10 mm to spare.
  claim have_the_same_letters(@masters, @first_draft)
  claim are_all_between(@masters, 5, @stone.width - 5)
  claim not are_all_between(@masters, 6, @stone.width - 5)
  claim not are_all_between(@masters, 5, @stone.width - 6)

pub fn Commission.of(phrase: Phrase) -> Commission {
  claim result.first_draft.size == phrase.lines.size
    and every n, marks in phrase.lines { spells(result.first_draft[n], marks) }
  claim result.stone.keeps_all_in_sight(result.first_draft)

  plain = phrase.lines.map(marks => evenly_boxed(marks, draft_gap))
  masters = master.set_out(plain)
  width = master.face_for(lengths(masters))

  // Each line starts as it would on a stone of its own.
  draft = List.filled_by(plain.size, n => {
    alone = if plain.size == 1 { masters } else { master.set_out([plain[n]]) }
    too_long_for(phrase.lines[n], master.face_for(lengths(alone)))
  })

  overhang = max((lengths(draft).max() else 0) - width, 0).ceil_div(2) + spare_overhang
  Commission {
    title: phrase.text(),
    stone: Stone { width, overhang, line_count: draft.size },
    first_draft: centered(draft, width),
    masters: centered(masters, width),
    masters_score: Survey.of(masters).score,
  }
}

// A draft that's at least a tenth too long, unless it has only one letter.
fn too_long_for(marks: [Char], width: Int) -> Inscription {
  missing = width + width / 10 - length(evenly_boxed(marks, draft_gap).letters)
  evenly_boxed(marks, draft_gap + max(missing, 0).ceil_div(max(marks.size - 1, 1)))
}

// A beginner's spacing, with the same distance between each letter's box and the next.
fn evenly_boxed(marks: [Char], gap: Int) -> Inscription {
  claim spells(result, marks)

  var letters = List<Letter>(), left = 0
  for mark in marks {
    var letter = Letter.of(mark, 0) else panic("a phrase has a mark with no design")
    letter.x = left - letter.shape.left
    left = letter.right() + gap
    letters.push(letter)
  }

  Inscription.of(letters) else panic("the first draft broke a rule")
}

spec fn spells(line: Inscription, marks: [Char]) -> Bool {
  line.letters.size == marks.size
    and every i, letter in line.letters { letter.shape.mark == marks[i] }
}
