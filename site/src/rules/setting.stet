// How a stone's lines stand on its face.
import ./inscription { Inscription, spells_the_same }
import ./letter { left_edge, length }
import ./pushing { shift }

pub fn centered(line: Inscription, width: Int) -> Inscription {
  claim spells_the_same(result, line)

  var letters = copy line.letters
  shift(edit letters, (width - length(line.letters)) / 2 - left_edge(line.letters))
  line.rearranged(letters) else panic("moving the whole line broke a rule")
}
