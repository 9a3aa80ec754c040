// Scrolls to the part of the stone that a hint speaks of.
import page
import ./rules/setting { Position }

// Shows a letter, and for a pair, the next one and their button too.
pub action bring(at: Position, is_pair: Bool) {
  restart if running

  // The hint's own words may move the stone.
  await next_draw()
  letters: List<Int> = if is_pair { [at.index, at.index + 1] } else { [at.index] }
  button = "join-{at.line}-{at.index + 1}"
  if letters.all(i => is_in_view("#line-{at.line} .letters > :nth-child({i + 1})"))
      and (not is_pair or is_in_view("#{button}")) {
    return
  }

  // The button is last, so that it shows even if the pair is wider than the window.
  for i in letters { Window.scroll_into_view("letter-{at.line}-{i}") }
  if is_pair { Window.scroll_into_view(button) }
}

// The scene is as wide as the window, less any scroll bar. The advice may lie over its top.
fn is_in_view(selector: Str) -> Bool {
  (some(box), some(scene)) = (page.rect(selector), page.rect(".scene")) else return false
  top = page.rect(".advice").map(advice => max(advice.y + advice.height, 0.0)) else 0.0
  box.x >= scene.x
    and box.x + box.width <= scene.x + scene.width
    and box.y >= top
    and box.y + box.height <= F64(Window.size().1)
}
