import ./inscription { spaced }

pub const wide_stone = Stone { width: 5000, overhang: 200 }

pub fn after(line: Inscription, moves: [Move], stone: Stone = wide_stone) -> Inscription {
  var result = copy line
  for move in moves { result = apply(result, move, stone) }
  result
}

fn middles(line: Inscription) -> List<Int> { line.letters.map(letter => letter.x) }

// Three I's at 300, 400 and 500. An I is 28 wide, so two of them can come within 33.
fn three_i() -> Inscription { after(spaced("III", 100), [:slide_rest(0, 300)]) }

test "a letter slides alone until it meets a wall, and then pushes its neighbors" {
  expect middles(after(three_i(), [:slide(1, 67)])) == [300, 467, 500]
  expect middles(after(three_i(), [:slide(1, 70)])) == [300, 470, 503]
  expect middles(after(three_i(), [:slide(2, -200)])) == [234, 267, 300]
}

test "the rest of the line can come along" {
  expect middles(after(three_i(), [:slide_rest(1, -20)])) == [300, 380, 480]
}

test "the margins stop letters that are on the stone" {
  stone = Stone { width: 600, overhang: 200 }
  expect middles(after(three_i(), [:slide(0, 9000)], stone: stone)) == [520, 553, 586]
  expect middles(after(three_i(), [:slide(1, -9000)], stone: stone)) == [14, 47, 500]
}

test "an end that hangs off the stone can go further, but not out of sight" {
  stone = Stone { width: 513, overhang: 200 }
  expect not stone.fits(three_i().letters)
  expect middles(after(three_i(), [:slide(2, 9000)], stone: stone)) == [300, 400, 699]
  expect stone.fits(after(three_i(), [:slide(2, -1)], stone: stone).letters)
}
