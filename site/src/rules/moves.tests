import ./letter { left_edge, length, right_edge }
import ../fixtures { Whim, after, move_for, spaced, steps }

fn middles(line: Inscription) -> List<Int> { line.letters.map(letter => letter.x) }

// Three I's at 300, 400 and 500. An I is 28 wide, so two of them can come within 33.
fn three_i() -> Inscription { after(spaced("III", 100), [:slide_rest(0, 300)]) }

test "a letter slides alone until it meets a wall, and then pushes its neighbors" {
  expect middles(after(three_i(), [:slide(1, 67)])) == [300, 467, 500]
  expect middles(after(three_i(), [:slide(1, 70)])) == [300, 470, 503]
  expect middles(after(three_i(), [:slide(2, -200)])) == [234, 267, 300]
}

test "the rest of the line can come along" {
  expect middles(after(three_i(), [:slide_rest(1, -20)])) == [300, 380, 480]
}

test "the rest stops at the wall, or at a margin, and pushes nothing" {
  stone = Stone { width: 600, overhang: 200 }
  expect middles(after(three_i(), [:slide_rest(1, -9000)], stone: stone)) == [300, 333, 433]
  expect middles(after(three_i(), [:slide_rest(1, 9000)], stone: stone)) == [300, 486, 586]
  expect middles(after(three_i(), [:slide_rest(0, -9000)], stone: stone)) == [14, 114, 214]
}

test "the rest stops for a letter that isn't its neighbor, and takes along one joined to it" {
  line = after(spaced("TIT"), [:slide_rest(0, 300), :reshape(1, :low), :slide(1, -112)])
  expect middles(after(line, [:slide_rest(2, -9000)])) == [300, 338, 377]
  joined = after(spaced("OHHO"), [:slide_rest(0, 300), :join(2)])
  expect middles(after(joined, [:slide_rest(2, 10)])) == [344, 504, 566, 716]
}

// A low O stands 58 from an L, and one that's halfway up can come within 20.
test "a letter that's lifted with the rest may open its own gap, if the line has room for that" {
  line = after(spaced("LOT"), [:slide_rest(0, 300), :reshape(1, :middle), :slide_rest(1, -900)])
  expect middles(line) == [300, 320, 470]
  expect middles(after(line, [:lift_with_rest(1, :low, 3)])) == [300, 358, 508]
  short = Stone { width: right_edge(line.letters) + 37, overhang: 200 }
  expect after(line, [:lift_with_rest(1, :low, 3)], stone: short) fails Refusal.crowded
}

test "the margins stop letters that are on the stone" {
  stone = Stone { width: 600, overhang: 200 }
  expect middles(after(three_i(), [:slide(0, 9000)], stone: stone)) == [520, 553, 586]
  expect middles(after(three_i(), [:slide(1, -9000)], stone: stone)) == [14, 47, 500]
}

test "an end that hangs off the stone can go further, but not out of sight" {
  stone = Stone { width: 513, overhang: 200 }
  expect not stone.fits(three_i().letters)
  expect middles(after(three_i(), [:slide(2, 9000)], stone: stone)) == [300, 400, 699]
  expect stone.fits(after(three_i(), [:slide(2, -1)], stone: stone).letters)
}

fn forms(line: Inscription) -> List<Form> { line.letters.map(letter => letter.shape.form) }

test "joined letters close up on one upright, keep the other gaps, and then move as one" {
  line = after(spaced("OHHO"), [:slide_rest(0, 300), :join(2)])
  expect middles(line) == [344, 494, 556, 706]
  expect middles(after(line, [:slide(2, 10)])) == [344, 504, 566, 706]
  expect middles(after(line, [:part(2)])) == [322, 472, 579, 729]
}

test "these are all the pairs of capitals that can be joined" {
  alphabet = "ABCDEFGHIJKLMNOPQRSTUVWXYZ"
  for a in alphabet.chars {
    for b in alphabet.chars {
      faces_upright = "HIMNTU".contains("{a}") and "BDEFHIKLMNPRT".contains("{b}")
      is_compatible = faces_upright and not (a is 'I' | 'T' and b is 'I' | 'T')
      line = spaced("{a}{b}")
      expect can_join(line.letters, 1) == is_compatible
      if is_compatible { expect after(line, [:join(1)]).letters[1].is_joined }
    }
  }
}

test "an I stands tall for as long as it's joined" {
  expect forms(after(spaced("NI"), [:join(1)])) == [:full, :tall]
  expect forms(after(spaced("NI"), [:join(1), :part(1)])) == [:full, :full]
  expect after(spaced("NI"), [:reshape(1, :tall)]) fails Refusal.not_joined
}

test "a join that can't be made says why" {
  expect after(spaced("ON"), [:join(1)]) fails Refusal.no_uprights
  expect after(spaced("NE"), [:join(0)]) fails Refusal.no_uprights
  expect after(spaced("TI"), [:join(1)]) fails Refusal.one_stem
  expect after(spaced("NIN"), [:join(1), :join(2)]) fails Refusal.stem_taken
  expect after(spaced("NTE"), [:join(2), :join(1)]) fails Refusal.stem_taken
  expect after(spaced("NE"), [:reshape(1, :low), :join(1)]) fails Refusal.small_join

  // The bars of the two T's would meet over the H.
  expect after(spaced("THT"), [:join(1), :join(2)]) fails Refusal.crowded
}

test "a letter that can't be made small says why" {
  expect after(spaced("NE"), [:join(1), :reshape(0, :low)]) fails Refusal.joined
  expect after(spaced("A·B"), [:reshape(1, :low)]) fails Refusal.not_a_letter
  expect after(spaced("COLOR"), [:reshape(1, :low), :reshape(2, :low)]) fails Refusal.beside_small
  expect after(spaced("COLA"), [:reshape(1, :low), :reshape(3, :low)]) fails Refusal.too_many_small
}

test "a small letter takes the height of its neighbor's hollow" {
  expect best_tuck(spaced("CON").letters, 1) == :middle
  expect best_tuck(spaced("LIA").letters, 1) == :high
  expect best_tuck(spaced("POV").letters, 1) == :low
}

test "a small letter slides right into a C, and pushes it away when it grows again" {
  tucked = after(spaced("CO"), [:slide_rest(0, 300), :reshape(1, :middle), :slide(1, -140)])
  expect middles(tucked) == [300, 310]
  expect tucked.letters[1].right() < tucked.letters[0].right()
  grown = after(tucked, [:reshape(1, :full)])
  expect grown.letters[1].x == 310 and grown.letters[0].x < 230
}

test "only a join is ever too crowded, and a slide never takes a letter off the stone" (
  whims: List<(u8, Whim)>,
  word: u8,
) {
  stone = Stone { width: 800, overhang: 150 }
  var line = spaced(["THTINLAQ", "CO·TI,JM", "NIMHUTEV"][Int(word) % 3], 115)
  for (index, whim) in whims {
    next = apply(line, move_for(whim, Int(index) % 8), stone) catch refusal {
      expect whim is :join or (whim is :reshape(_) and refusal != :crowded)
      continue
    }

    expect left_edge(next.letters) >= -150 and right_edge(next.letters) <= 950
    if whim is :slide(_) | :slide_rest(_) and stone.fits(line.letters) {
      expect stone.fits(next.letters)
    }

    line = next
  }
}

test "three letters can be chained through an H, M or N, unless two T's would meet" {
  for a in "HIMNTU".chars {
    for b in "HMN".chars {
      for c in "BDEFHIKLMNPRT".chars {
        line = after(spaced("{a}{b}{c}"), [:join(1)])
        if a == 'T' and c == 'T' and b != 'M' {
          expect after(line, [:join(2)]) fails Refusal.crowded
        } else {
          expect after(line, [:join(2)]).letters[2].is_joined
        }
      }
    }
  }
}

test "where there's room, a join or a parting changes one gap, and a new size moves nothing" (
  whims: List<(u8, Whim)>,
) {
  stone = Stone { width: 100_000, overhang: 0 }
  var line = after(spaced("NIMHUTEV", 300), [:slide_rest(0, 50_000)], stone: stone)
  for (pick, whim) in whims {
    if whim is :slide(_) | :slide_rest(_) { continue }
    index = Int(pick) % 8
    next = apply(line, move_for(whim, index), stone) catch _ { continue }
    if whim is :reshape(_) {
      expect middles(next) == middles(line)
    } else {
      for i in 1..8 {
        expect i == index or steps(next)[i - 1] == steps(line)[i - 1]
      }
    }

    line = next
  }
}

// With room on every side, the letter or the pair that changed stays where it was. So the letters
// on each side have moved as one, and at most the gaps at the ends of those two groups are wider.
fn check_room_is_made(line: Inscription, move: Move, index: Int, roomy: Inscription) {
  is_resized = move is :reshape(_, _)
  if is_resized { expect roomy.letters[index].x == line.letters[index].x }
  first = group_of(roomy.letters, if is_resized { index } else { max(index - 1, 0) }).first
  end = group_of(roomy.letters, index).end
  for i in 1..line.letters.size {
    (was, now) = (steps(line)[i - 1], steps(roomy)[i - 1])
    if i == index and roomy.letters[i].is_joined != line.letters[i].is_joined {
      closest = least_offset(roomy.letters[i - 1].shape.value, roomy.letters[i].shape.value)
      expect roomy.letters[i].is_joined or now == closest + 12
    } else if now != was {
      var closer = copy roomy.letters
      for edit later in closer[i..] { later.x -= 1 }
      expect now > was and (i == first or i == end) and Inscription.of(closer) is none
    }
  }
}

test "on any stone, a join, a parting or a size closes no other gap while the picture has room" (
  whims: List<(u8, Whim)>,
  word: u8,
  spare: u8,
) {
  boundless = Stone { width: 0, overhang: 100_000 }
  plain = spaced(["THTINLAQ", "CO·TI,JM", "NIMHUTEV", "TOT.TLEY"][Int(word) % 4], 115)
  var line = after(plain, [:slide(7, -9000)], stone: Stone { width: 2000, overhang: 60 })
  stone = Stone { width: length(line.letters) - 120, overhang: 60 + Int(spare) / 4 }
  reach = stone.reach()
  for (pick, whim) in whims {
    move = move_for(whim, Int(pick) % 8)
    next = apply(line, move, stone) catch _ { continue }

    // This stone is shorter than a real one, and some settings can't be brought into its picture.
    if not stone.keeps_in_sight(next.letters) { continue }
    if whim is :reshape(_) | :join | :part {
      roomy = apply(line, move, boundless)
      check_room_is_made(line, move, Int(pick) % 8, roomy)
      (left, right) = (left_edge(roomy.letters), right_edge(roomy.letters))
      if right - left <= reach.right - reach.left {
        back = max(reach.left - left, 0) - max(right - reach.right, 0)
        expect middles(next) == middles(roomy).map(x => x + back)
      } else {
        expect length(next.letters) == reach.right - reach.left
      }
    }

    line = next
  }
}
