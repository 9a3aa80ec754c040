// The row of commissions to choose from, and the field for a phrase of one's own.
import widgets/tabs
import ../ledger
import ../opening
import ../rules/commission { order_book }
import ../workshop

pub view Orders() {
  live titles = if opening.own_title is some(own) { order_book + [own] } else { order_book }

  <tabs.Tabs
    id="orders"
    class="orders"
    aria-label="Commissions"
    items={@titles}
    selected={workshop.job.title}
    on.select={_ = opening.open(value, :row)}
  >
    view label(title) {
      if order_book.has(title) { {title} } else { "YOURS" }
      if ledger.best_score(title) is some(best) { " " <small>"{best}"</small> }
    }
  </tabs.Tabs>
}

pub view OwnPhrase() {
  var typed = ""

  <form class="own" on.submit={if opening.open(@typed, :field) { @typed = "" }}>
    <input
      aria-label="Your own phrase"
      placeholder="Your words / next line"
      autocomplete="off"
      value={edit @typed}
    />
    <button>"Set it out"</button>
  </form>
}
