import ./moss { Survey }
import ../fixtures { spaced }

fn set(words: [Text]) -> List<Inscription> { set_out(words.map(word => spaced(word))) }
fn joins_in(line: Inscription) -> Int { line.letters.count(letter => letter.is_joined) }

const memorial: List<Text> = ["MARGARET·HILL", "1931-2019", "REST·IN·PEACE"]

test "the master's lines are more even when he sets them together" {
  expect Survey.of(memorial.flat_map(word => set([word]))).score == 78
  expect Survey.of(set(memorial)).score >= 90
}

test "the master joins letters only in the lines that need it" {
  expect set(["MINNIE"]).map(joins_in) == [3]
  expect set(["MARGARET·HILL", "MINNIE"]).map(joins_in) == [1, 0]
  expect set(["MINNIE", "ANN", "MINNIE"]).map(joins_in) == [3, 0, 3]
}

// Only the lengths matter here.
fn line_of(size: Int) -> List<Letter> { spaced("II", size - 28).letters }

fn lengths_chosen(apart: [Int], joined: [Int]) -> List<Int> {
  with_needed_joins(apart.map(line_of), joined.map(line_of)).map(line => length(line))
}

test "a line that would just touch both margins is left apart, and the face grows with it" {
  expect lengths_chosen([511, 600], [400, 500]) == [400, 500]
  expect lengths_chosen([510, 600], [400, 500]) == [510, 500]
  expect lengths_chosen([520, 510, 600], [400, 400, 500]) == [520, 510, 500]
}

type Mark = h | i | m | n | t | u | l | e | a | o | period
type Word = List<Mark> where 1 <= it.size <= 5

// Saved drafts of one line rely on this. A join always saves more than the face has to spare.
test "a line that's alone gets every join that the master can make" (word: Word) {
  line = spaced(word.map(mark => mark.name).join("").replace("period", ".").upper_ascii())
  tucked = with_moves(line, tucks(line.letters))
  expect set_out([line]).map(joins_in) == [joins_in(joined_in_pairs(tucked))]
}
