// The row of commissions to choose from, and the field for a phrase of one's own.
import widgets/tabs
import ../ledger
import ../rules/commission { order_book }
import ../workshop

pub view Orders() {
  live titles = if workshop.own_title is some(own) { order_book + [own] } else { order_book }

  <tabs.Tabs
    id="orders"
    class="orders"
    aria-label="Commissions"
    items={@titles}
    selected={workshop.job.title}
    on.select={_ = workshop.open(value)}
  >
    view label(title) {
      if order_book.has(title) { {title} } else { "YOURS" }
      if ledger.best_score(title) is some(best) { " " <small>"{best}"</small> }
    }
  </tabs.Tabs>
}

pub view OwnPhrase() {
  var typed = ""

  <form class="own" on.submit={if workshop.open_typed(@typed, may_correct: true) { @typed = "" }}>
    <input
      aria-label="Your own phrase"
      placeholder="Your words / next line"
      autocomplete="off"
      value={edit @typed}
    />
    <button>"Set it out"</button>
  </form>
}
