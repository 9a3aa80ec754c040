// The commission that's on the bench and how its letters stand. A change to them is saved from
// here, and can be undone from here.
import extra/undo
import ./ledger
import ./rules/bench { Bench }
import ./rules/commission { Commission, order_book }
import ./rules/inscription { Inscription }
import ./rules/moss { Survey }
import ./rules/phrase { Phrase }
import ./rules/setting { Position }

pub var bench = bench_for(Commission.of(Phrase.read(order_book[0]) catch _ {
  panic("the first order can't be carved")
}))

var history = undo.History<List<Inscription>>.new(max_steps: 300)
var last_nudged: Position? = none

pub live job = @bench.job
pub live lines = @bench.lines
pub live is_carved = @bench.is_carved
pub live survey = Survey.of(@lines)
pub live fits = @job.stone.fits_all(@lines)
pub live can_undo = @history.can_undo()
pub live can_redo = @history.can_redo()

// The proofs about a slide and a saved draft take this for granted.
tested claim @job.stone.keeps_all_in_sight(@lines)

pub fn put_on_bench(next: Commission) {
  forget_undo()
  @bench = bench_for(next)
}

fn bench_for(next: Commission) -> Bench {
  Bench(next, ledger.draft_for(next) else next.first_draft)
}

// Only an inscription that fits can be carved.
pub fn carve() -> Bool {
  @bench.carve()
  @is_carved
}

pub fn uncarve() { @bench.uncarve() }

// This is for a drag that isn't over, or lines that are saved already. The page has no control that
// moves a carved letter, so only a bug can be refused here.
pub fn show_without_saving(next: List<Inscription>) {
  if not @bench.rearrange(next) { panic("the stone is carved, or is another phrase's") }
}

fn save_without_undo(next: List<Inscription>) {
  show_without_saving(next)
  ledger.keep_draft(@job, next)
}

pub fn save_with_undo(changed: List<Inscription>) {
  if changed == @lines { return }
  add_undo_step(@lines)
  save_without_undo(changed)
}

// A run of nudges to one letter is undone as one step.
pub fn save_nudge_with_undo(at: Position, nudged: List<Inscription>) {
  if nudged == @lines { return }
  if @last_nudged != at { add_undo_step(@lines) }
  save_without_undo(nudged)
  @last_nudged = at
}

// A drag's lines are showing already, so this takes those from before it.
pub fn save_drag_with_undo(before: List<Inscription>) {
  if before == @lines { return }
  add_undo_step(before)
  ledger.keep_draft(@job, @lines)
}

pub fn step_back() {
  var earlier = copy @lines
  if @history.undo(edit earlier) { save_without_undo(earlier) }
  @last_nudged = none
}

pub fn step_forward() {
  var later = copy @lines
  if @history.redo(edit later) { save_without_undo(later) }
  @last_nudged = none
}

pub fn forget_undo() {
  @history.clear()
  @last_nudged = none
}

fn add_undo_step(before: List<Inscription>) {
  @history.record(before)
  @last_nudged = none
}
