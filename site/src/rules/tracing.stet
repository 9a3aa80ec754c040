// A stone as it's saved: where each letter is, in reading order. Its title says where the lines
// break.
import json { Json }
import ./commission { Commission }
import ./inscription { Inscription, spells_the_same }
import ./letter { Letter }
import ./setting { have_the_same_letters }
import ./stone { Stone }
import ../lettering/shape { Form, Shape }

pub data Place { x: i32, form: Form, is_joined: Bool }
Place is Json

pub fn trace_of(lines: [Inscription]) -> List<Place> {
  claim is_trace_of_all(result, lines)

  var places = List<Place>()
  for line in lines { places.append(trace_of_line(line)) }
  places
}

fn trace_of_line(line: Inscription) -> List<Place> {
  claim is_trace(result, line.letters)

  line.letters.map(letter => Place {
    x: i32(letter.x),
    form: letter.shape.form,
    is_joined: letter.is_joined,
  })
}

// What was saved may have been edited, or be from other letterforms, so it's checked like any move.
// If any line fails, the whole draft does.
pub fn restore(job: Commission, places: [Place]) -> List<Inscription>? {
  claim if result is some(lines) { belongs_to(lines, job) and is_trace_of_all(places, lines) }

  // No stone that the page could have saved is thrown away, or comes back changed.
  claim every saved: List<Inscription> {
    if could_be_saved(saved, places, job) {
      result is some(lines)
        and lines.size == saved.size
        and every n, line in saved { identical(lines[n].letters, line.letters) }
    }
  }

  if places.size != job.first_draft.sum(line => line.letters.size) { return none }
  var lines = List<Inscription>(), start = 0
  for n, draft in job.first_draft {
    invariant lines.size == n and start == letters_before(n, job.first_draft)
    invariant every k, line in lines {
      spells_the_same(line, job.first_draft[k]) and job.stone.keeps_in_sight(line.letters)
    }

    invariant is_trace_of_all(places[..start], lines)
    invariant every saved: List<Inscription> {
      if could_be_saved(saved, places, job) {
        start == letters_before(n, saved)
          and every k in 0..n { identical(lines[k].letters, saved[k].letters) }
      }
    }

    end = start + draft.letters.size
    lines.push(try restore_line(draft, places[start..end], job.stone))
    start = end
  }

  lines
}

fn restore_line(draft: Inscription, places: [Place], stone: Stone) -> Inscription? {
  claim if result is some(line) {
    spells_the_same(line, draft)
      and stone.keeps_in_sight(line.letters)
      and is_trace(places, line.letters)
  }

  claim every saved: Inscription {
    if spells_the_same(saved, draft)
        and stone.keeps_in_sight(saved.letters)
        and is_trace(places, saved.letters)
        and are_as_designed(saved.letters) {
      result is some(line) and identical(line.letters, saved.letters)
    }
  }

  var letters = List<Letter>()
  for i, place in places {
    letter = try draft.letters[i].in_form(place.form)
    letters.push(Letter { ..letter, x: place.x, is_joined: place.is_joined })
  }

  if not stone.keeps_in_sight(letters) { return none }
  draft.rearranged(letters)
}

spec fn could_be_saved(lines: [Inscription], places: [Place], job: Commission) -> Bool {
  belongs_to(lines, job)
    and is_trace_of_all(places, lines)
    and every line in lines { are_as_designed(line.letters) }
}

spec fn is_trace_of_all(places: [Place], lines: [Inscription]) -> Bool {
  places.size == letters_before(lines.size, lines) and every n, line in lines {
    is_trace(places[letters_before(n, lines)..letters_before(n + 1, lines)], line.letters)
  }
}

spec fn letters_before(n: Int, lines: [Inscription]) -> Int {
  require 0 <= n <= lines.size

  lines[..n].sum(line => line.letters.size)
}

spec fn is_trace(places: [Place], letters: [Letter]) -> Bool {
  places.size == letters.size and every i, letter in letters {
    places[i].x == letter.x
      and places[i].form == letter.shape.form
      and places[i].is_joined == letter.is_joined
  }
}

// It spells the commission's phrase, and no part of it is out of sight.
pub spec fn belongs_to(lines: [Inscription], job: Commission) -> Bool {
  have_the_same_letters(lines, job.first_draft) and job.stone.keeps_all_in_sight(lines)
}

// This always holds, since only Shape.of makes shapes.
spec fn are_as_designed(letters: [Letter]) -> Bool {
  every letter in letters {
    identical(Shape.of(letter.shape.mark, letter.shape.form), some(letter.shape.value))
  }
}
