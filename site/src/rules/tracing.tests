import ./commission { commission_for }

test "a setting with tucks and joins comes back as it was" {
  job = commission_for("Valentina")
  expect restore(job, trace_of(job.masters)) == job.masters
}

test "a tracing that breaks a rule, or is out of sight, isn't used" {
  job = commission_for("Valentina")
  places = trace_of(job.first_draft)
  expect restore(job, places[1..]) is none
  expect restore(job, places.reversed()) is none
  expect restore(job, places.map(place => Place { ..place, x: place.x + 500 })) is none
  expect restore(job, places.map(place => Place { ..place, form: :tall })) is none
}

test "a saved I is tall if it's joined, and only then" {
  job = commission_for("Lia")
  var places = trace_of(job.first_draft)
  places[1].form = :tall
  expect restore(job, places) is none
}
