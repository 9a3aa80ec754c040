// What the browser keeps between visits: how each phrase was left, and its best score.
import storage
import ./rules/commission { Commission }
import ./rules/evenness { Percent }
import ./rules/inscription { Inscription }
import ./rules/keeping { Ledger }
import ./rules/tracing { Place, restore, trace_of }

live ledger = storage.slot("ledger", Ledger {}, from_text: Ledger.read)

pub fn tracing_for(job: Commission) -> List<Place>? { @ledger.value.drafts.get(job.title) }

pub fn draft_for(job: Commission) -> Inscription? { restore(job, try tracing_for(job)) }

pub fn keep_draft(job: Commission, line: Inscription) {
  places = trace_of(line)
  @ledger.change(it => it.drafts[job.title] = copy places)
}

pub fn best_score(title: Str) -> Percent? { @ledger.value.best_scores.get(title) }

pub fn keep_score(job: Commission, score: Percent) {
  @ledger.change(it => it.best_scores[job.title] = max(score, it.best_scores.get(job.title) else 0))
}
