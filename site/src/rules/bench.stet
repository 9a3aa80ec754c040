// A commission, how its letters stand, and whether they've been carved.
import ./commission { Commission }
import ./inscription { Inscription, spells_the_same }
import ./stone { are_between }

pub type Bench {
  pub readonly job: Commission,
  pub readonly line: Inscription,
  pub readonly is_carved: Bool,
}
  claim spells_the_same(@line, @job.first_draft)
  // Only what fits is carved.
  claim if @is_carved { are_between(@line.letters, 0, @job.stone.width) }
  // A carved line can't change until it has been set out again.
  claim every method {
    if old @is_carved { identical(@line, old @line) }
  }
  claim every method { identical(@job, old @job) }

pub fn Bench.new(job: Commission, line: Inscription) -> Bench {
  require job.first_draft.is_spelled_by(line.letters)
  claim identical(result.job, job) and identical(result.line, line) and not result.is_carved

  Bench { job, line, is_carved: false }
}

pub fn Bench.set_out(edit self, line: Inscription) -> Bool {
  claim result == (not old @is_carved and spells_the_same(line, @job.first_draft))
  claim if result { identical(@line, line) and not @is_carved } else { identical(self, old self) }

  if @is_carved or not @job.first_draft.is_spelled_by(line.letters) { return false }
  @line = line
  true
}

pub fn Bench.carve(edit self) {
  claim @is_carved == are_between(@line.letters, 0, @job.stone.width)
  claim identical(@line, old @line)

  @is_carved = @job.stone.fits(@line.letters)
}

pub fn Bench.uncarve(edit self) {
  claim not @is_carved and identical(@line, old @line)

  @is_carved = false
}
