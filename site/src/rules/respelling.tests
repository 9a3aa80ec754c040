import ./moves { Move }
import ../fixtures {
  Whim, after, after_trying, all_marks, commission_for, move_for, sketch, spaced, steps,
}

test "a letter that has room takes the old one's middle, size and height, and nothing moves" {
  line = after(spaced("CORNE"), [:reshape(1, :low), :join(4)])
  changed = respelled(line, 1, 'A')
  expect sketch(changed) == "CaRN+E" and changed.letters[1].shape.form == :low
  expect changed.letters.map(letter => letter.x) == line.letters.map(letter => letter.x)
}

test "a small letter that becomes punctuation is full size" {
  expect sketch(respelled(after(spaced("COR"), [:reshape(1, :high)]), 1, '-')) == "C-R"
}

// An I is 28 wide and an H is 90, so with a wall their middles are 64 apart.
test "a wider letter opens only the gaps beside it, and only as far as the wall" {
  expect steps(respelled(spaced("IIIII", 40), 2, 'H')) == [40, 64, 64, 40]
  expect steps(respelled(after(spaced("III", 40), [:slide(2, 30)]), 1, 'H')) == [64, 70]
}

test "a narrower letter leaves its neighbors where they were" {
  expect steps(respelled(spaced("HHH", 100), 1, 'I')) == [100, 100]
}

// An H's uprights are 31 from its middle.
test "a join closes on the new letter's upright, and the other gaps stay" {
  line = after(spaced("OHHO"), [:join(2)])
  changed = respelled(line, 2, 'I')
  expect sketch(changed) == "OH+IO" and changed.letters[2].shape.form == :tall
  expect steps(changed) == [150, 31, 150] and steps(respelled(changed, 2, 'H')) == [150, 62, 150]
}

fn joined_up(word: Str) -> Inscription {
  after(spaced(word), List.filled_by(word.size - 1, i => Move.join(i + 1)))
}

fn chain_with(word: Str, index: Int, mark: Char) -> Text {
  sketch(respelled(joined_up(word), index, mark))
}

test chain_with {
  "NHE", 1, 'M' => "N+M+E"
  "NHE", 1, 'L' => "N+LE"
  "NHE", 1, 'U' => "NU+E"
  "NHE", 1, 'O' => "NOE"
  "NHE", 1, 'I' => "N+IE"
  "NHE", 1, 'T' => "N+TE"
  "THE", 1, 'I' => "TI+E"
  "THE", 2, 'T' => "T+HT"
  "NHT", 0, 'T' => "TH+T"
  "TMT", 1, 'H' => "T+HT"
}

test "an I that loses its join is no longer tall" {
  expect respelled(joined_up("NI"), 0, 'O').letters[1].shape.form == :full
  expect respelled(joined_up("IN"), 1, 'O').letters[0].shape.form == :full
}

test "the gap beyond a joined I opens for the new letter's serif, or for its own once it's parted" {
  line = after(spaced("TIN"), [:join(2), :slide(0, 140)])
  expect steps(line)[0] == 53 and steps(respelled(line, 2, each('B', 'O')))[0] == 55
}

// README.md's rule for sharing a stroke, from its own words.
fn may_share(a: Char, b: Char) -> Bool {
  "HIMNTU".contains("{a}")
    and "BDEFHIKLMNPRT".contains("{b}")
    and not (a is 'I' | 'T' and b is 'I' | 'T')
}

fn check_respelling(line: Inscription, index: Int, mark: Char) {
  changed = respelled(line, index, mark)
  (was, now) = (line.letters, changed.letters)
  for i, letter in now {
    expect letter.shape.mark == if i == index { mark } else { was[i].shape.mark }
    stays_small = was[i].is_small() and letter.shape.mark is 'A'..='Z' | '0'..='9'
    expect if stays_small { letter.shape.form == was[i].shape.form } else { not letter.is_small() }
    if i == 0 { continue }

    is_beside = i == index or i == index + 1
    may_stay = was[i].is_joined and may_share(now[i - 1].shape.mark, letter.shape.mark)
    is_chain = is_joined_at(was, i - 1) or is_joined_at(was, i + 1)
    expect letter.is_joined == may_stay or (may_stay and is_beside and is_chain)

    (step, old_step) = (steps(changed)[i - 1], steps(line)[i - 1])
    if step == old_step or (is_beside and letter.is_joined) { continue }
    expect step > old_step

    // One millimeter closer would break a rule.
    var closer = copy now
    for edit later in closer[i..] { later.x -= 1 }
    expect Inscription.of(closer) is none
  }
}

test "a new T's bar reaches over the L that it's joined to, and opens the gap beyond" {
  line = after(spaced("HANLY"), [:join(3), :slide_rest(4, 54 - 150)])
  expect steps(line)[3] == 54 and steps(respelled(line, 2, 'T'))[3] == 68
  check_respelling(line, 2, 'T')
}

test "any letter of a master's setting can become any other, and the rest of his work stays" {
  set_time_limit(120s)
  line = commission_for(each("Valentina", "Co. Tim's 7")).masters[0]
  for index in 0..line.letters.size {
    for mark in all_marks.chars { check_respelling(line, index, mark) }
  }
}

test "whatever moves were made, any letter can become any other, and the rest of the line stays" (
  whims: List<(u8, Whim)>,
  word: u8,
  pick: u8,
  mark: u8,
) {
  plain = spaced(["THTINLAQ", "CO·TI,JM", "NIMHUTEV", "TOINTMTA"][Int(word) % 4], 115)
  line = after_trying(plain, whims.map(((index, whim)) => move_for(whim, Int(index) % 8)))
  marks = all_marks.chars.list()
  check_respelling(line, Int(pick) % 8, marks[Int(mark) % marks.size])
}
