// The controls and the verdict for a stone that has been carved.
import icons { Icon }
import ../century
import ../ledger
import ../opening
import ../rules/commission { order_after }
import ../rules/rank { Rank }
import ../rules/weather
import ../wording
import ../workshop

pub view Timeline() {
  label = if century.is_playing { "Pause" } else { "Play" }

  <div class="tools timeline">
    <button class="icon" aria-label={label} autofocus on.click={century.play_or_pause()}>
      <Icon name={if century.is_playing { icons.pause } else { icons.play }}/>
    </button>
    <input
      type="range"
      aria-label="Years since the carving"
      min="0"
      max={weather.century}
      value={century.year}
      on.input={century.go_to(value)}
    />
    <span id="year">"Year {century.year}"</span>
  </div>
}

pub view Verdict() {
  (job, survey) = (workshop.job, workshop.survey)

  <dl class="readings carved">
    <div id="verdict">
      <dt>"Verdict"</dt>
      <dd class="figure good">{Rank.of(survey.score, job.masters_score).title}</dd>
      <dd>{wording.outlook_text(survey)}</dd>
    </div>
    <div id="evenness">
      <dt>"Evenness"</dt>
      <dd class="figure">"{survey.score}" <small>" of 100"</small></dd>
      <dd>
        "Your best is {ledger.best_score(job.title) else survey.score}, and the master gets {job.masters_score}"
      </dd>
    </div>
  </dl>
  <div class="row">
    <button class="large" on.click={century.back_to_work()}>"Set it again"</button>
    <button class="primary large" on.click={_ = opening.open(order_after(job.title), :row)}>
      "Next stone"
    </button>
  </div>
}
