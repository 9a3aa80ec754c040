// Invisible buttons that lie over the letters, to take hold of them by pointer or by keyboard.
import ../hand
import ../wording
import ../lettering/point { Point }
import ../lettering/shape { Shape, Span, capital_height, top_row }
import ../pictures/frame { Frame }
import ../pictures/patches { outline }
import ../rules/letter { Letter }
import ../rules/setting { Position }
import ../workshop

// A handle goes this far beyond its letter's box.
const margin = 5

// A pointer that strays by fewer pixels than this is only clicking.
const click_slop = 3.0

pub view Handles() {
  live picture = Frame.around(workshop.job.stone)

  for n, line in workshop.lines key n {
    for index, letter in line.letters key index {
      <Handle letter={letter} at={Position { line: n, index }} picture={@picture}/>
    }
  }
}

view Handle(letter: Letter, at: Position, picture: Frame) {
  var start = Point { x: 0, y: 0 }
  var units_per_pixel = 1.0
  var has_moved = false

  live width = letter.right() - letter.left() + 2 * margin
  live height = 2 * margin + if letter.is_small() { capital_height / 2 } else { capital_height }
  live top = letter.shape.form.drop.to_int_clamped() - margin

  fn take_hold(event: PointerEvent) {
    if event.button != 0 or not hand.grab(event.id, at) { return }
    @start = Point { x: event.client_x, y: event.client_y }
    @units_per_pixel = F64(@width) / max(event.width, 1.0)
    @has_moved = false
    Window.focus("letter-{at.line}-{at.index}")
  }

  fn follow(event: PointerEvent) {
    if not hand.is_held_by(event.id) { return }
    pixels = Point { x: event.client_x, y: event.client_y } - @start
    if pixels.length() >= click_slop { @has_moved = true }
    if not @has_moved { return }
    travel = pixels * @units_per_pixel
    hand.drag_by(travel.x.round().to_int_clamped(), travel.y.round().to_int_clamped(), event.shift)
  }

  <button
    id="letter-{at.line}-{at.index}"
    class="handle"
    class.slight={letter.is_small() or @width < 32}
    aria-label={wording.label_of(letter, at, workshop.job.stone.line_count)}
    aria-pressed={hand.selected == at}
    style.left="{picture.across(letter.left() - margin)}%"
    style.width="{picture.wide(@width)}%"
    style.top="{picture.down(workshop.job.stone.top_of(at.line) + @top)}%"
    style.height="{picture.high(@height)}%"
    on.focus={hand.select(at)}
    on.click={hand.select(at)}
    on.dblclick={hand.toggle_size()}
    on.pointerdown={take_hold(event)}
    on.pointermove={follow(event)}
    on.pointerup={if hand.is_held_by(event.id) { hand.drop() }}
    on.lostpointercapture={if hand.is_held_by(event.id) { hand.drop() }}
    on.pointercancel={if hand.is_held_by(event.id) { hand.cancel_drag() }}
  >
    <svg viewBox="{letter.shape.left - margin} {@top} {@width} {@height}" aria-hidden="true">
      <Silhouette shape={letter.shape}/>
    </svg>
  </button>
}

// The handles' boxes overlap, but the letters' own rows don't, unless they're joined.
view Silhouette(shape: Frozen<Shape>) {
  live path = outline(shape.rows.map(row => row else Span { left: 0, right: 0 }))

  <path d={@path} transform="translate(0 {top_row})"/>
}
