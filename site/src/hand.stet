// What the player does to the letters: which one is chosen or being dragged, and each tool's work.
// Every tool ends a drag first.
import ./advice
import ./lettering/shape { Form }
import ./notice
import ./rules/gestures { Grip, after_drag, after_slide }
import ./rules/inscription { Inscription }
import ./rules/letter { Letter }
import ./rules/moves { Move, best_tuck }
import ./rules/setting { Position, after_move, centered }
import ./wording { refusal_text }
import ./workshop

// A drag always starts over from how the lines were, so letters that were pushed can spring back.
data Drag { pointer: Int, at: Position, before: List<Inscription> }

pub var selected: Position? = none

// Whether a slide brings along all the letters to the right, and so changes only one gap.
pub var brings_rest = false

var drag: Drag? = none

pub live chosen: Letter? = @selected.map(at => workshop.lines[at.line].letters[at.index])

pub fn select(at: Position) {
  if @selected == at { return }
  @selected = at
  notice.clear()
}

pub fn deselect() { @selected = none }

pub fn set_brings_rest(is_on: Bool) { @brings_rest = is_on }

fn grip_on(at: Position, is_shifted: Bool) -> Grip {
  Grip { at, brings_rest: @brings_rest or is_shifted }
}

// Only one pointer holds a letter at a time.
pub fn grab(pointer: Int, at: Position) -> Bool {
  if @drag is some(held) and held.pointer != pointer { return false }
  drop()
  @selected = at
  @drag = Drag { pointer, at, before: workshop.lines }
  true
}

pub fn is_held_by(pointer: Int) -> Bool { @drag?.pointer == pointer }

// How the lines stand, leaving out a drag that isn't over.
pub fn lines_at_rest() -> List<Inscription> { @drag?.before else workshop.lines }

// `across` and `down` are how far the pointer has gone since it took hold.
pub fn drag_by(across: Int, down: Int, is_shifted: Bool) {
  held = @drag else return
  grip = grip_on(held.at, is_shifted)
  workshop.show_without_saving(after_drag(held.before, grip, across, down, workshop.job.stone))
}

pub fn drop() {
  notice.clear()
  held = @drag.take() else return
  workshop.save_drag_with_undo(held.before)
}

pub fn cancel_drag() {
  held = @drag.take() else return
  workshop.show_without_saving(held.before)
}

pub fn nudge(distance: Int, is_shifted: Bool) {
  at = @selected else return
  drop()
  nudged = after_slide(workshop.lines, grip_on(at, is_shifted), distance, workshop.job.stone)
  workshop.save_nudge_with_undo(at, nudged)
}

pub fn toggle_size() {
  at = @selected else return
  letters = workshop.lines[at.line].letters
  form: Form = if letters[at.index].is_small() { :full } else { best_tuck(letters, at.index) }
  make(at.line, :reshape(at.index, form))
}

// Moves a small letter down by one height, or up if `steps` is -1.
pub fn lower(steps: Int) {
  (some(at), some(letter)) = (@selected, @chosen) else return
  make(at.line, :reshape(at.index, letter.shape.form.lowered(steps) else return))
}

// Joins or parts a letter and the one before it in its line.
pub fn toggle_join(at: Position) {
  later = workshop.lines[at.line].letters.get(at.index) else return
  make(at.line, if later.is_joined { :part(at.index) } else { :join(at.index) })
}

pub fn toggle_join_to_next() { toggle_join((@selected else return).next()) }

fn make(line: Int, move: Move) {
  drop()
  changed = after_move(workshop.lines, line, move, workshop.job.stone) catch refusal {
    notice.refuse(refusal_text(refusal, line, workshop.lines.size))
    return
  }

  workshop.save_with_undo(changed)
}

pub fn center() {
  drop()
  workshop.save_with_undo(centered(workshop.lines, workshop.job.stone.width))
}

pub fn start_over() {
  drop()
  workshop.save_with_undo(workshop.job.first_draft)
}

pub fn undo() {
  drop()
  workshop.step_back()
}

pub fn redo() {
  drop()
  workshop.step_forward()
}

pub fn ask_master() {
  drop()
  hint = advice.hint(workshop.job, workshop.lines)

  // Of a pair, the first letter is chosen, since J joins a letter to the next.
  @selected = hint.about.letters().first()
  notice.point_out(hint.text, hint.about)
}
