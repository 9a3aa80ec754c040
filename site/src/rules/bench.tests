import ../fixtures { commission_for }

test "only a line that fits is carved, and it can be set out again" {
  job = commission_for("Cornelia")
  var bench = Bench(job, job.first_draft)
  bench.carve()
  expect not bench.is_carved
  expect bench.rearrange(job.masters)
  bench.carve()
  expect bench.is_carved and bench.lines == job.masters
  bench.uncarve()
  expect bench.rearrange(job.first_draft)
  expect not bench.is_carved and bench.lines == job.first_draft
}

test "a carved line can't be moved" {
  job = commission_for("Cornelia")
  var bench = Bench(job, job.masters)
  bench.carve()
  expect not bench.rearrange(job.first_draft)
  expect bench.is_carved and bench.lines == job.masters
}

test "another phrase's line can't be put on the stone" {
  job = commission_for("On")
  var bench = Bench(job, job.first_draft)
  expect not bench.rearrange(commission_for("No").first_draft)
}

test "the same letters, broken into other lines, can't be put on the stone" {
  job = commission_for("An / Na")
  var bench = Bench(job, job.first_draft)
  expect not bench.rearrange(commission_for(each("Anna", "Ann / A", "Na / An", "An")).first_draft)
}
