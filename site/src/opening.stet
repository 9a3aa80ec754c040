// What comes onto the bench: the phrase that the player opens, and other tabs' work on it.
import router
import ./hand
import ./ledger
import ./notice
import ./rules/commission { Commission, order_book }
import ./rules/correction { Correction }
import ./rules/phrase { Phrase }
import ./wording { correction_text }
import ./workshop

// Where a phrase came from. "Next stone" takes one from the row. If the player's own phrase
// `is_remembered`, the next page to open offers it as YOURS.
pub table Source | may_correct: Bool | is_remembered: Bool {
  row            | false             | false
  link           | false             | true
  field          | true              | true
}

// The phrase that this tab offers as YOURS.
pub var own_title = ledger.last_own_title()

// The address names the phrase, so that it can be sent to a friend.
task open_linked_phrase {
  if router.query("phrase") is some(typed) { _ = open(typed, :link) }
}

// Another tab may have this stone open too. Its work is taken up here, or the next move would be
// saved over it.
task follow_other_tabs {
  run while not workshop.is_carved
  restart on ledger.tracing_for(workshop.job)

  saved = ledger.draft_for(workshop.job) else return
  if saved == hand.lines_at_rest() { return }
  hand.cancel_drag()
  notice.clear()
  workshop.forget_undo()
  workshop.show_without_saving(saved)
}

// Puts a phrase on the bench, uncarved, or says why it can't and returns false.
pub fn open(typed: Str, source: Source) -> Bool {
  hand.drop()
  phrase = Phrase.read(typed) catch problem {
    notice.refuse(problem.reason())
    return false
  }

  title = phrase.text()
  var news = List<Text>()
  if title != workshop.job.title {
    next = Commission.of(phrase)
    if source.may_correct and save_correction(next) is some(made) {
      news.push(correction_text(made))
    }

    hand.deselect()
    workshop.put_on_bench(next)
  }

  workshop.uncarve()
  if phrase.apology() is some(apology) { news.push(apology) }
  notice.report(news)
  router.replace("?phrase={title}")
  if not order_book.has(title) {
    @own_title = title
    if source.is_remembered { ledger.keep_own_title(title) }
  }

  true
}

// A correction becomes the new stone's draft, which then opens like any other.
fn save_correction(next: Commission) -> Correction? {
  made = try Correction.of(workshop.bench, next)
  if ledger.keep_correction(next, made.lines) { made } else { none }
}
