import ./moves { apply }
import ../fixtures { Whim, commission_for, move_for }

test "a setting with tucks and joins comes back as it was" {
  job = commission_for("Valentina")
  expect restore(job, trace_of(job.masters)) == job.masters
}

test "a tracing that breaks a rule, or is out of sight, isn't used" {
  job = commission_for("Valentina")
  places = trace_of(job.first_draft)
  expect restore(job, places[1..]) is none
  expect restore(job, places.reversed()) is none
  expect restore(job, places.map(place => Place { ..place, x: place.x + 500 })) is none
  expect restore(job, places.map(place => Place { ..place, form: :tall })) is none
}

test "a tracing may touch either edge of what's in sight, and go no further" {
  job = commission_for("I")
  (left, right) = (-job.stone.overhang + 14, job.stone.width + job.stone.overhang - 14)
  for x in [left - 1, left, right, right + 1] {
    restored = restore(job, [Place { x: i32(x), form: :full, is_joined: false }])
    expect (restored is not none) == (left <= x <= right)
  }
}

test "a saved I is tall if it's joined, and only then" {
  job = commission_for("Lia")
  var places = trace_of(job.first_draft)
  places[1].form = :tall
  expect restore(job, places) is none
}

test "whatever moves were made, the draft comes back as it was" (
  whims: List<(u8, Whim)>,
  word: u8,
) {
  job = commission_for(["Minith", "Hi, Q", "II"][Int(word) % 3])
  var line = copy job.first_draft[0]
  for (index, whim) in whims {
    line = apply(line, move_for(whim, Int(index) % line.letters.size), job.stone) catch _ {
      continue
    }

    expect restore(job, trace_of([line])) == [line]
  }
}

test "a draft of several lines comes back as it was, or not at all if any line breaks a rule" {
  job = commission_for("Valentina / Ann / Nell")
  places = trace_of(job.masters)
  expect restore(job, places) == job.masters
  expect restore(job, places[..12]) is none and restore(job, places + places[..1]) is none

  // These are the first letters of the three lines.
  first = each(0, 9, 12)
  var joined = copy places, crowded = copy places
  joined[first].is_joined = true
  crowded[first].x = places[first + 1].x
  expect restore(job, joined) is none and restore(job, crowded) is none
}
