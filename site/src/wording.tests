import ./fixtures { Whim, after, after_whims, commission_for, steps, with_one_letter_changed }
import ./rules/bench { Bench }

test refusal_text {
  :too_many_small, 1, 2 => "In line 2, only one letter in four may be small. Restore another one first."
  :too_many_small, 0, 1 => "Only one letter in four may be small. Restore another one first."
  :beside_small, 1, 2   => "Two small letters can't stand side by side."
}

// What's said of a change to the middle one of three letters, which is joined on both sides.
fn said_of_chain(from: Str, to: Str) -> Text? {
  job = commission_for(from)
  line = after(job.first_draft[0], [:join(1), :join(2)], stone: job.stone)
  correction_text(try Correction.of(Bench(job, [line]), commission_for(to)))
}

test said_of_chain {
  "NHE", "NME" => "Corrected: H became M, and your setting was kept."
  "NHE", "NUE" => "Corrected: H became U, but the join with N was lost."
  "NHE", "NLE" => "Corrected: H became L, but the join with E was lost."
  "NHE", "NOE" => "Corrected: H became O, but the joins with N and E were lost."
  "NHN", "NUN" => "Corrected: H became U, but the join with the N before it was lost."
  "NHN", "NLN" => "Corrected: H became L, but the join with the N after it was lost."
}

// The same for a stone whose lines have all been pulled out as far as they go.
fn said_of_stretched(from: Str, to: Str) -> Text? {
  job = commission_for(from)
  lines = job.first_draft.map(line => {
    after(line, [:slide(0, -9000), :slide(line.letters.size - 1, 9000)], stone: job.stone)
  })

  correction_text(try Correction.of(Bench(job, lines), commission_for(to)))
}

test "the new stone may be too short for any line, and the words say which were pushed in" {
  expect said_of_stretched("Ann / WWW / MOM", "Ann / WIW / MOM")
    == "Corrected: W became I in line 2, but other gaps changed in line 3."
  expect said_of_stretched("MOM / WWW / MOM", "MOM / WIW / MOM")
    == "Corrected: W became I in line 2, but other gaps changed in lines 1 and 3."
}

// The lines in which two neighbors are no longer as far apart, though neither is the new letter.
fn respaced_lines(before: [Inscription], made: Correction) -> List<Int> {
  var numbers = List<Int>()
  for n, line in before {
    (was, now) = (steps(line), steps(made.lines[n]))
    for i in 0..was.size {
      is_beside = n == made.at.line and (i == made.at.index or i + 1 == made.at.index)
      if was[i] != now[i] and not is_beside and not numbers.has(n + 1) { numbers.push(n + 1) }
    }
  }

  numbers
}

fn tally(lines: [Inscription], counts: fn(Letter) -> Bool) -> Int {
  lines.sum(line => line.letters.count(counts))
}

fn check_words(before: [Inscription], made: Correction) {
  text = correction_text(made)
  expect text.starts_with("Corrected: {name_of(made.was)} became {name_of(made.now)}")

  joins_lost = tally(before, it => it.is_joined) - tally(made.lines, it => it.is_joined)
  has_grown = tally(before, it => it.is_small()) != tally(made.lines, it => it.is_small())
  respaced = respaced_lines(before, made)
  expect text.contains("kept") == (joins_lost == 0 and not has_grown and respaced.is_empty())
  expect text.contains("the join with") == (joins_lost == 1)
  expect text.contains("the joins with") == (joins_lost == 2)
  expect text.contains("{name_of(made.now)} can't be small") == has_grown
  expect text.contains("other gaps changed") == not respaced.is_empty()
  if before.size > 1 and not respaced.is_empty() {
    noun = if respaced.size == 1 { "line" } else { "lines" }
    expect text.ends_with("other gaps changed in {noun} {listed(respaced)}.")
  }
}

const phrases: List<Text> = ["HANLY", "NHEW", "TINTO", "WIM / MINE / WON"]

test "whatever was done and whichever letter changes, the page says just what wasn't kept" (
  whims: List<(u8, u8, Whim)>,
  phrase: u8,
  pick: u8,
  mark: u8,
) {
  set_time_limit(120s)
  job = commission_for(phrases[Int(phrase) % phrases.size])
  lines = after_whims(if pick % 2 == 0 { job.masters } else { job.first_draft }, whims, job.stone)
  next = with_one_letter_changed(job, Int(pick) / 2, "THIOWJ-.", mark) else return
  if Correction.of(Bench(job, lines), next) is some(made) { check_words(lines, made) }
}
