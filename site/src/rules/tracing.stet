// An inscription as it's saved: where each letter is, and nothing else.
import json { Json }
import ./commission { Commission }
import ./inscription { Inscription, spells_the_same }
import ./letter { Letter }
import ../lettering/shape { Form, Shape }

pub data Place { x: i32, form: Form, is_joined: Bool }
Place is Json

pub fn trace_of(line: Inscription) -> List<Place> {
  claim is_trace(result, line.letters)

  line.letters.map(letter => Place {
    x: i32(letter.x),
    form: letter.shape.form,
    is_joined: letter.is_joined,
  })
}

// What was saved may have been edited, or be from other letterforms, so it's checked like any move.
pub fn restore(job: Commission, places: [Place]) -> Inscription? {
  claim if result is some(line) { belongs_to(line, job) and is_trace(places, line.letters) }

  // No line that the page could have saved is thrown away, or comes back changed.
  claim every saved: Inscription {
    if belongs_to(saved, job)
        and is_trace(places, saved.letters)
        and are_as_designed(saved.letters) {
      result is some(line) and identical(line.letters, saved.letters)
    }
  }

  draft = job.first_draft.letters
  if places.size != draft.size { return none }
  var letters = List<Letter>()
  for i, place in places {
    letter = try draft[i].in_form(place.form)
    letters.push(Letter { ..letter, x: place.x, is_joined: place.is_joined })
  }

  if not job.stone.keeps_in_sight(letters) { return none }
  job.first_draft.rearranged(letters)
}

spec fn is_trace(places: [Place], letters: [Letter]) -> Bool {
  places.size == letters.size and every i, letter in letters {
    places[i].x == letter.x
      and places[i].form == letter.shape.form
      and places[i].is_joined == letter.is_joined
  }
}

// It spells the commission's phrase, and no part of it is out of sight.
spec fn belongs_to(line: Inscription, job: Commission) -> Bool {
  spells_the_same(line, job.first_draft) and job.stone.keeps_in_sight(line.letters)
}

// This always holds, since only Shape.of makes shapes.
spec fn are_as_designed(letters: [Letter]) -> Bool {
  every letter in letters {
    identical(Shape.of(letter.shape.mark, letter.shape.form), some(letter.shape.value))
  }
}
