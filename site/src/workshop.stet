// The commission that's on the bench, how its letters stand, and the hand that's moving them.
import extra/undo
import ./advice
import ./in_view
import ./ledger
import ./lettering/shape { Form }
import ./notice
import ./rules/bench { Bench }
import ./rules/commission { Commission, order_book }
import ./rules/gestures { Grip, after_drag, after_slide }
import ./rules/inscription { Inscription }
import ./rules/letter { Letter }
import ./rules/moss { Survey }
import ./rules/moves { Move, best_tuck }
import ./rules/phrase { Phrase }
import ./rules/setting { Position, after_move, centered }
import ./wording { refusal_text }

// A drag always starts over from how the lines were, so letters that were pushed can spring back.
data Drag { pointer: Int, at: Position, before: List<Inscription> }

pub var bench = bench_for(Commission.of(Phrase.read(order_book[0]) catch _ {
  panic("the first order can't be carved")
}))

pub var selected: Position? = none

// Whether a slide brings along all the letters to the right, and so changes only one gap.
pub var brings_rest = false

var history = undo.History<List<Inscription>>.new(max_steps: 300)
var drag: Drag? = none

// A run of nudges to one letter is undone as one step.
var last_nudged: Position? = none

pub live job = @bench.job
pub live lines = @bench.lines
pub live is_carved = @bench.is_carved
pub live survey = Survey.of(@lines)
pub live fits = @job.stone.fits_all(@lines)
pub live can_undo = @history.can_undo()
pub live can_redo = @history.can_redo()
pub live chosen: Letter? = @selected.map(at => @lines[at.line].letters[at.index])

// The proofs about a slide and a saved draft take this for granted.
tested claim @job.stone.keeps_all_in_sight(@lines)

// Another tab may have this stone open too. Its work is taken up here, or the next move would be
// saved over it.
task follow_other_tabs {
  run while not @is_carved
  restart on ledger.tracing_for(@job)

  saved = ledger.draft_for(@job) else return
  if saved == (@drag?.before else @lines) { return }
  (@drag, @last_nudged) = (none, none)
  notice.clear()
  @history.clear()
  show(saved)
}

pub fn put_on_bench(next: Commission) {
  (@selected, @last_nudged) = (none, none)
  @history.clear()
  @bench = bench_for(next)
}

fn bench_for(next: Commission) -> Bench {
  Bench(next, ledger.draft_for(next) else next.first_draft)
}

pub fn select(at: Position) {
  if @selected == at { return }
  @selected = at
  notice.clear()
}

pub fn set_brings_rest(is_on: Bool) { @brings_rest = is_on }

pub fn nudge(distance: Int, is_shifted: Bool) {
  at = @selected else return
  drop()
  moved = after_slide(@lines, grip_on(at, is_shifted), distance, @job.stone)
  if moved == @lines { return }
  if @last_nudged == at { set_out(moved) } else { change_to(moved) }
  @last_nudged = at
}

pub fn toggle_size() {
  at = @selected else return
  letters = @lines[at.line].letters
  form: Form = if letters[at.index].is_small() { :full } else { best_tuck(letters, at.index) }
  make(at.line, :reshape(at.index, form))
}

// Moves a small letter down by one height, or up if `steps` is -1.
pub fn lower(steps: Int) {
  (some(at), some(letter)) = (@selected, @chosen) else return
  make(at.line, :reshape(at.index, letter.shape.form.lowered(steps) else return))
}

// Joins or parts a letter and the one before it in its line.
pub fn toggle_join(at: Position) {
  later = @lines[at.line].letters.get(at.index) else return
  make(at.line, if later.is_joined { :part(at.index) } else { :join(at.index) })
}

pub fn toggle_join_to_next() { toggle_join((@selected else return).next()) }

// Only one pointer holds a letter at a time.
pub fn grab(pointer: Int, at: Position) -> Bool {
  if @drag is some(held) and held.pointer != pointer { return false }
  drop()
  @selected = at
  @drag = Drag { pointer, at, before: @lines }
  true
}

pub fn is_held_by(pointer: Int) -> Bool { @drag?.pointer == pointer }

// `across` and `down` are how far the pointer has gone since it took hold.
pub fn drag_by(across: Int, down: Int, is_shifted: Bool) {
  held = @drag else return
  show(after_drag(held.before, grip_on(held.at, is_shifted), across, down, @job.stone))
}

pub fn drop() {
  notice.clear()
  held = @drag.take() else return
  if held.before == @lines { return }
  record(held.before)
  ledger.keep_draft(@job, @lines)
}

pub fn cancel_drag() {
  held = @drag.take() else return
  show(held.before)
}

pub fn ask_master() {
  drop()
  hint = advice.hint(@job, @lines)
  @selected = hint.about
  notice.point_out(hint.text, match hint.about {
    some(at) => if hint.is_pair { :pair(at) } else { :letter(at) }
    none => :nothing
  })
}

// Only an inscription that fits can be carved.
pub fn carve() -> Bool {
  drop()
  @bench.carve()
  @selected = none
  if @is_carved { in_view.bring(:first_line(@job.stone)) }
  @is_carved
}

pub fn uncarve() { @bench.uncarve() }

pub fn center() {
  drop()
  change_to(centered(@lines, @job.stone.width))
}

pub fn start_over() {
  drop()
  change_to(@job.first_draft)
}

pub fn step_back() {
  drop()
  var earlier = copy @lines
  if @history.undo(edit earlier) { set_out(earlier) }
  @last_nudged = none
}

pub fn step_forward() {
  drop()
  var later = copy @lines
  if @history.redo(edit later) { set_out(later) }
  @last_nudged = none
}

fn make(line: Int, move: Move) {
  drop()
  changed = after_move(@lines, line, move, @job.stone) catch refusal {
    notice.refuse(refusal_text(refusal, line, @lines.size))
    return
  }

  change_to(changed)
}

fn grip_on(at: Position, is_shifted: Bool) -> Grip {
  Grip { at, brings_rest: @brings_rest or is_shifted }
}

fn change_to(changed: List<Inscription>) {
  if changed == @lines { return }
  record(@lines)
  set_out(changed)
}

fn set_out(next: List<Inscription>) {
  show(next)
  ledger.keep_draft(@job, next)
}

// This saves nothing, so it's for a drag that isn't over, or lines that are saved already. The page
// has no control that moves a carved letter, so only a bug can be refused here.
fn show(next: List<Inscription>) {
  if not @bench.set_out(next) { panic("the stone is carved, or is another phrase's") }
}

fn record(before: List<Inscription>) {
  @history.record(before)
  @last_nudged = none
}
