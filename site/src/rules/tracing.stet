// An inscription as it's saved: where each letter is, and nothing else.
import json { Json }
import ./commission { Commission }
import ./inscription { Inscription, spells_the_same }
import ./letter { Letter, left_edge, right_edge }
import ../lettering/shape { Form }

pub data Place { x: i32, form: Form, is_joined: Bool }
Place is Json

pub fn trace_of(line: Inscription) -> List<Place> {
  line.letters.map(letter => Place {
    x: i32(letter.x),
    form: letter.shape.form,
    is_joined: letter.is_joined,
  })
}

// What was saved may have been edited, or be from other letterforms, so it's checked like any move.
pub fn restore(job: Commission, places: [Place]) -> Inscription? {
  claim if result is some(line) { spells_the_same(line, job.first_draft) }

  draft = job.first_draft.letters
  if places.size != draft.size { return none }
  var letters = List<Letter>()
  for i, place in places {
    letter = try draft[i].in_form(place.form)
    letters.push(Letter { ..letter, x: place.x, is_joined: place.is_joined })
  }

  reach = job.stone.reach()
  if left_edge(letters) < reach.left or right_edge(letters) > reach.right { return none }
  job.first_draft.rearranged(letters)
}
