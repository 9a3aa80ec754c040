// A commission, how its letters stand, and whether they've been carved.
import ./commission { Commission }
import ./inscription { Inscription }
import ./setting { are_spelled_alike, have_the_same_letters }
import ./stone { are_all_between }

pub type Bench {
  pub readonly job: Commission,
  pub readonly lines: List<Inscription>,
  pub readonly is_carved: Bool,
}
  // Every letter stays in the line where it was typed.
  claim have_the_same_letters(@lines, @job.first_draft)
  // Only what fits is carved.
  claim if @is_carved { are_all_between(@lines, 0, @job.stone.width) }
  // Carved lines can't change until they have been set out again.
  claim every method {
    if old @is_carved { identical(@lines, old @lines) }
  }
  claim every method { identical(@job, old @job) }

pub fn Bench.new(job: Commission, lines: List<Inscription>) -> Bench {
  require are_spelled_alike(lines, job.first_draft)
  claim identical(result.job, job) and identical(result.lines, lines) and not result.is_carved

  Bench { job, lines, is_carved: false }
}

pub fn Bench.rearrange(edit self, lines: List<Inscription>) -> Bool {
  claim result == (not old @is_carved and have_the_same_letters(lines, @job.first_draft))
  claim if result { identical(@lines, lines) and not @is_carved } else { identical(self, old self) }

  if @is_carved or not are_spelled_alike(lines, @job.first_draft) { return false }
  @lines = lines
  true
}

pub fn Bench.carve(edit self) {
  claim @is_carved == are_all_between(@lines, 0, @job.stone.width)
  claim identical(@lines, old @lines)

  @is_carved = @job.stone.fits_all(@lines)
}

pub fn Bench.uncarve(edit self) {
  claim not @is_carved and identical(@lines, old @lines)

  @is_carved = false
}
