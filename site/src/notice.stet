// What the page says in place of its advice or its story, until the next thing is done: a hint, a
// refusal, what a correction kept, or an apology for marks that were left out.
import ./in_view
import ./subject { Subject }

pub var text: Text? = none

pub fn clear() { @text = none }

// News of a stone that has just opened scrolls nothing.
pub fn report(news: [Text]) {
  @text = if news.is_empty() { none } else { news.join(" ") }
}

pub fn refuse(reason: Text) { point_out(reason, :nothing) }

// Scrolls to the words, and to what they speak of.
pub fn point_out(words: Text, subject: Subject) {
  @text = words
  in_view.bring(subject)
}
