// The three figures that the carver works by.
import ../wording
import ../rules/letter { length }
import ../workshop

pub view Readings() {
  (stone, letters, survey) = (workshop.job.stone, workshop.line.letters, workshop.survey)

  <dl class="readings">
    <div id="fit">
      <dt>"Fit"</dt>
      <dd class="figure" class.good={stone.fits(letters)} class.bad={not stone.fits(letters)}>
        {wording.fit_text(stone, letters)}
      </dd>
      <dd>"{length(letters)} mm, on a face of {stone.width}"</dd>
    </div>
    <div id="evenness">
      <dt>"Evenness"</dt>
      <dd class="figure">"{survey.score}" <small>" of 100"</small></dd>
      <dd>"The master gets {workshop.job.masters_score}"</dd>
    </div>
    <div id="worst">
      <dt>"Worst pair"</dt>
      <dd class="figure">{wording.worst_text(survey, letters)}</dd>
      <dd>{wording.worst_detail(survey)}</dd>
    </div>
  </dl>
}
