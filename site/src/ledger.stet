// What the browser keeps between visits: how each phrase was left, its best score, and the
// player's own phrase.
import json
import storage
import ./rules/commission { Commission, order_book }
import ./rules/evenness { Percent }
import ./rules/inscription { Inscription }
import ./rules/keeping { Keeping, Ledger }
import ./rules/phrase { Phrase }
import ./rules/tracing { Place, restore, trace_of }

const storage_key = "ledger"

// The slot saves, and warns when it can't. After a failed save it takes nothing more from other
// tabs, so their work is read here instead.
live slot = storage.slot(storage_key, Ledger {}, from_text: ledger_in)
live other_tabs = storage.watch(storage_key, on.outside_change: catch_up())

// This is apart from the ledger, so that a visit never writes over a draft. No work is lost if it
// can't be saved, so there's no warning.
live own_phrase = storage.slot<Text>("own-phrase", "", from_text: phrase_in, shows_notice: false)

var last_read = saved_text()
var kept = Keeping(Ledger.read(@last_read))

pub fn tracing_for(job: Commission) -> List<Place>? { @kept.draft(job.title) }

pub fn draft_for(job: Commission) -> List<Inscription>? { restore(job, try tracing_for(job)) }

pub fn keep_draft(job: Commission, lines: [Inscription]) {
  catch_up()
  @kept.keep_draft(job.title, trace_of(lines), Clock.now())
  save()
}

// Saves nothing, and returns false, if this tab or another has a draft of that stone in the ledger.
pub fn keep_correction(job: Commission, lines: [Inscription]) -> Bool {
  catch_up()
  if not @kept.keep_correction(job.title, trace_of(lines), Clock.now()) { return false }
  save()
  true
}

pub fn best_score(title: Str) -> Percent? { @kept.best_score(title) }

pub fn keep_score(job: Commission, score: Percent) {
  catch_up()
  @kept.keep_score(job.title, score)
  save()
}

// What was saved may have been edited, so it's read like any phrase.
pub fn last_own_title() -> Text? {
  title = Phrase.read(@own_phrase.value).text() catch _ { return none }
  if order_book.has(title) { none } else { title }
}

pub fn keep_own_title(title: Text) { @own_phrase.set(title) }

// These are never none, since a slot won't save over unreadable text unless there's room for a
// copy.
fn ledger_in(text: Str) -> Ledger? { Ledger.read(text) }
fn phrase_in(text: Str) -> Text? { json.try_decode<Text>(text) else "" }

fn saved_text() -> Text { Storage.get(:local, storage_key) else "" }

fn catch_up() {
  text = saved_text()
  if text == @last_read { return }
  @kept.catch_up(Ledger.read(text))
  @last_read = text
}

fn save() {
  whole = @kept.whole()
  @slot.set(whole)
  if not @slot.has_failed { (@kept, @last_read) = (Keeping(whole), saved_text()) }

  // This tries again, unless another tab has saved a later phrase.
  if @own_phrase.has_failed {
    @own_phrase.change(_ => {})
  }
}
