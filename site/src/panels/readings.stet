// The three figures that the carver works by.
import ../wording
import ../workshop

pub view Readings() {
  (stone, lines, survey) = (workshop.job.stone, workshop.lines, workshop.survey)

  <dl class="readings">
    <div id="fit">
      <dt>"Fit"</dt>
      <dd class="figure" class.good={workshop.fits} class.bad={not workshop.fits}>
        {wording.fit_text(stone, lines)}
      </dd>
      <dd>{wording.fit_detail(stone, lines)}</dd>
    </div>
    <div id="evenness">
      <dt>"Evenness"</dt>
      <dd class="figure">"{survey.score}" <small>" of 100"</small></dd>
      <dd>"The master gets {workshop.job.masters_score}"</dd>
    </div>
    <div id="worst">
      <dt>"Worst pair"</dt>
      <dd class="figure">{wording.worst_text(survey, lines)}</dd>
      <dd>{wording.worst_detail(survey)}</dd>
    </div>
  </dl>
}
