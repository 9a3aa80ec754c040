// The part of the stone that the page's words speak of.
import ./rules/setting { Position }
import ./rules/stone { Stone }

// A pair goes by its second letter, as it does in a Move, a Gap and a join's button.
pub type Subject = nothing | letter(Position) | pair(Position) | first_line(Stone)

// The letters that it names, in reading order.
pub fn Subject.letters(self) -> List<Position> {
  match self {
    :letter(at) => [at]
    :pair(second) => [Position { ..second, index: second.index - 1 }, second]
    :nothing | :first_line(_) => []
  }
}
