import ./letter { left_edge, length, right_edge }
import ./tracing { restore, trace_of }
import ../fixtures {
  Whim, after, after_whims, all_marks, commission_for, sketch, steps, with_one_letter_changed,
}

fn masters_bench(typed: Str) -> Bench {
  job = commission_for(typed)
  Bench(job, job.masters)
}

fn changed_at(from: Str, to: Str) -> (Int, Int)? {
  correction = try Correction.of(masters_bench(from), commission_for(to))
  (correction.at.line, correction.at.index)
}

test changed_at {
  "Ann / Tom", "Inn / Tom"     => (0, 0)
  "Ann / Tom", "Ann / Ton"     => (1, 2)
  "Ann Tom", "Ann-Tom"         => (0, 3)
  "Ann.Tom", "Ann  Tom"        => (0, 3)
  "Caesar", "Cœsar 石"         => (0, 1)
  "Ann / Tom", "Ánn / Tom"     => none
  "Ann / Tom", "Inn / Tim"     => none
  "Ann / Tom", "Nan / Tom"     => none
  "Ann / Tom", "Anna / Tom"    => none
  "Ann / Tom", "Inn / To"      => none
  "Ann / Tom", "An / Ntim"     => none
  "Ann / Tom", "Ann Tom"       => none
  "Ann / Tom", "Inn"           => none
  "Ann / Tom", "Inn / Tom / A" => none
}

test "a first draft has no work to keep, and a carved stone has" {
  (job, next) = (commission_for("Ann"), commission_for("Inn"))
  expect Correction.of(Bench(job, job.first_draft), next) is none
  var bench = Bench(job, job.masters)
  bench.carve()
  expect bench.is_carved and Correction.of(bench, next) is not none
}

fn is_in_the_middle(line: Inscription, stone: Stone) -> Bool {
  (left_edge(line.letters) - (stone.width - right_edge(line.letters))).abs() <= 1
}

test "every line keeps its tucks, joins and spacing, and is centered on the new face" {
  (job, next) = (commission_for("Cornelia / Ann"), commission_for("Cornelma / Ann"))
  lines = [job.masters[0], after(job.masters[1], [:join(2), :slide_rest(0, 60)])]
  corrected = (Correction.of(Bench(job, lines), next) else panic("it isn't a correction")).lines
  expect corrected.map(sketch) == ["CoRN+ELMA", "AN+N"] and next.stone.width != job.stone.width
  expect steps(corrected[0])[..5] == steps(lines[0])[..5] and steps(corrected[1]) == steps(lines[1])
  expect corrected.all(line => is_in_the_middle(line, next.stone))
}

test "a line that's too long for the new picture is pushed in from its ends, and no further" {
  (job, next) = (commission_for("William / Ann"), commission_for("Jilliam / Ann"))
  lines = [job.first_draft[0], job.masters[1]]
  corrected = (Correction.of(Bench(job, lines), next) else panic("it isn't a correction")).lines
  expect length(corrected[0].letters) == next.stone.width + 2 * next.stone.overhang
  expect steps(corrected[0])[1..5] == steps(lines[0])[1..5]
  expect restore(next, trace_of(corrected)) == corrected
}

const phrases: List<Text> = ["W", "WM", "NIMHUTEV", "CO.TI,J / THTIN", "I / MWM / TINT"]

test "whatever was done and whichever letter changes, the stone is centered and opens again" (
  whims: List<(u8, u8, Whim)>,
  phrase: u8,
  pick: u8,
  mark: u8,
) {
  set_time_limit(120s)
  job = commission_for(phrases[Int(phrase) % phrases.size])
  lines = after_whims(job.first_draft, whims, job.stone)

  // A word point is left out, since it can't stand everywhere.
  next = with_one_letter_changed(job, Int(pick), all_marks.replace("·", ""), mark) else return
  correction = Correction.of(Bench(job, lines), next)
  expect (correction is none) == (lines == job.first_draft or next.title == job.title)
  if correction is some(made) {
    expect restore(next, trace_of(made.lines)) == made.lines
    expect made.lines.all(line => is_in_the_middle(line, next.stone))
  }
}
