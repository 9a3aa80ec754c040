// The master carver sets out a phrase with a few tucks and joins. Each stone is cut to the length
// of the master's setting, so there's always a way to make the phrase fit.
import ./evenness
import ./inscription { Inscription }
import ./letter { Letter, left_edge, length }
import ./moss { Gap, gaps_in }
import ./moves { Move, apply, best_tuck }
import ./pushing { Run, group_of, push_aside, shift }
import ./setting { have_the_same_letters }
import ./stone { Stone }
import ../lettering/figures { word_point }
import ../lettering/shape { capital_height }

// The master takes the tightest of these gap areas that gives a good score.
const areas_to_try: List<Int> = [3000, 3300, 3600, 3900, 4200]
const good_score = 94
const usual_area = 3400

// A small letter counts as tucked once it's this far into a hollow.
const least_depth = 8

const open_ground = Stone { width: 100_000, overhang: 100_000 }

// The face is this much longer than the longest line that the master sets.
const slack = 10

pub fn face_for(lengths: [Int]) -> Int { (lengths.max() else 0) + slack }

// He aims at the same area in every line. Each of them begins at 0.
pub fn set_out(plain: [Inscription]) -> List<Inscription> {
  claim have_the_same_letters(result, plain)

  tucked = plain.map(line => with_moves(line, tucks(line.letters)))
  joined = tucked.map(joined_in_pairs)
  settings = areas_to_try.map(area => {
    with_needed_joins(
      tucked.map(line => evened(line.letters, area)),
      joined.map(line => evened(line.letters, area)),
    )
  })

  best =
    settings.max_by(lines => min(merit(lines), good_score)) else panic("there are no areas to try")
  List.filled_by(
    plain.size,
    n => plain[n].rearranged(best[n]) else panic("the master broke a rule"),
  )
}

// Chooses between each line's two settings. One that has room on the face is left apart, which may
// make it the longest, and so make room for another.
fn with_needed_joins(apart: [List<Letter>], joined: [List<Letter>]) -> List<List<Letter>> {
  require apart.size == joined.size
  claim result.size == apart.size and every n, line in result {
    line == apart[n]
      or (identical(line, joined[n]) and length(apart[n]) > face_for(result.map(it => length(it))))
  }

  var lines = joined.list()
  loop {
    invariant is_either(lines, apart, joined)

    face = face_for(lines.map(it => length(it)))
    var has_changed = false
    spec before = lines
    for n, line in apart {
      invariant has_changed
        or (identical(lines, before)
          and every k in 0..n { lines[k] == apart[k] or length(apart[k]) > face })

      if lines[n] != line and length(line) <= face { (lines[n], has_changed) = (line, true) }
    }

    if not has_changed { return lines }
  }
}

spec fn is_either(lines: [List<Letter>], a: [List<Letter>], b: [List<Letter>]) -> Bool {
  lines.size == a.size == b.size
    and every n, line in lines { identical(line, a[n]) or identical(line, b[n]) }
}

// What the master chooses a setting by. The choice fixes the stone's length, which saved drafts
// rely on, so this mustn't change. It's the score against a median in whole square millimeters.
fn merit(lines: [List<Letter>]) -> Int {
  areas = lines.flat_map(letters => gaps_in(letters)).map(gap => gap.area)
  evenness.score_against(areas, evenness.typical_area(areas).rounded_down())
}

// Makes each move that the rules allow, and skips the rest.
fn with_moves(line: Inscription, moves: [Move]) -> Inscription {
  var current = copy line
  for move in moves {
    current = apply(current, move, open_ground) catch _ { continue }
  }

  current
}

// The tucks that help, with the best first. A word's first letter keeps its size.
fn tucks(letters: [Letter]) -> List<Move> {
  var found = List<(Int, Move)>()
  for index in 1..letters.size {
    if letters[index - 1].shape.mark == word_point { continue }
    form = best_tuck(letters, index)
    var trial = letters[index - 1..min(index + 2, letters.size)].list()
    cost_before = cost(evened(trial, usual_area))
    trial[1] = trial[1].in_form(form) else continue
    tucked = evened(trial, usual_area)
    if is_nested(tucked) {
      found.push((cost(tucked) - cost_before, :reshape(index, form)))
    }
  }

  found.sorted_by(((change, _)) => change).map(((_, move)) => move)
}

// Whether the second of two or three letters is in a neighbor's hollow.
fn is_nested(letters: [Letter]) -> Bool {
  depth_before = letters[0].right() - letters[1].left()
  depth_after = letters.get(2).map(next => letters[1].right() - next.left()) else 0
  max(depth_before, depth_after) >= least_depth
}

// A few letters' length, with a penalty for any gap that can't be closed to the usual area.
fn cost(letters: [Letter]) -> Int {
  excess = gaps_in(letters).sum(gap => max(gap.area - usual_area, 0))
  length(letters) + 4 * excess / capital_height
}

// Joins pairs, but never three letters in a row, which would be hard to read.
fn joined_in_pairs(line: Inscription) -> Inscription {
  var current = copy line
  for index in 1..line.letters.size {
    if not current.letters[index - 1].is_joined { current = with_moves(current, [:join(index)]) }
  }

  current
}

// Sets the letters from left to right, with each gap as near to this area as the walls allow.
fn evened(letters: [Letter], area: Int) -> List<Letter> {
  var set = letters.list()
  var first = group_of(set, 0).end
  while first < set.size {
    end = group_of(set, first).end
    place_last_group(edit set[..end], first, area)
    first = end
  }

  start = left_edge(set)
  shift(edit set, -start)
  set
}

fn place_last_group(edit letters: [Letter], first: Int, area: Int) {
  back = letters[first - 1].x - letters[first].x
  shift(edit letters[first..], back)
  push_aside(edit letters, Run { first: 0, end: first })
  loop {
    // A step of one unit adds at most one to each row.
    steps = (area - Gap.before(letters, first).area + capital_height / 2) / capital_height
    if steps <= 0 { return }
    shift(edit letters[first..], steps)
  }
}
