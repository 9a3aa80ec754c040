// The hundred years after an inscription has been carved.
import ./hand
import ./in_view
import ./ledger
import ./notice
import ./rules/weather { century }
import ./workshop

// The letters are cut one by one before the first year goes by.
const time_to_carve = 2s
const time_for_a_year = 120ms

pub var year = 0
pub var is_playing = false

task pass_the_years {
  run while @is_playing and workshop.is_carved

  if @year == 0 { await sleep(time_to_carve) }
  while @year < century {
    await sleep(time_for_a_year)
    @year += 1
  }

  @is_playing = false
}

// There are no moves to clear a notice from a carved stone, and it would hide the story.
task expire_notice {
  run while workshop.is_carved and notice.text is not none
  restart on notice.text

  await sleep(6s)
  notice.clear()
}

pub fn begin() {
  hand.drop()
  hand.deselect()
  if not workshop.carve() { return }
  in_view.bring(:first_line(workshop.job.stone))
  ledger.keep_score(workshop.job, workshop.survey.score)
  (@year, @is_playing) = (0, not Window.matches_media("(prefers-reduced-motion: reduce)"))
}

pub fn back_to_work() {
  workshop.uncarve()
  notice.clear()
  Window.focus("carve")
}

pub fn play_or_pause() {
  if @year == century { @year = 0 }
  @is_playing = not @is_playing
}

pub fn go_to(chosen_year: Int) {
  (@year, @is_playing) = (chosen_year.clamp(0, century), false)
}
