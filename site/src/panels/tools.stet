// The buttons that work on the chosen letter, and on the whole stone.
import icons { Icon }
import ../hand
import ../rules/inscription { most_small }
import ../wording { in_line }
import ../workshop

pub view Tools() {
  <div class="tools" role="group" aria-label="Tools">
    <SlidingTools/>
    <SizeTools/>
    <HistoryTools/>
  </div>
}

view SlidingTools() {
  is_idle = hand.chosen is none

  <div>
    <Tool
      label="Nudge left"
      data-tip-keys="←"
      disabled={is_idle}
      on.click={hand.nudge(-1, event.shift)}
    >
      <Icon name={icons.chevron_left}/>
    </Tool>
    <Tool
      label="Nudge right"
      data-tip-keys="→"
      disabled={is_idle}
      on.click={hand.nudge(1, event.shift)}
    >
      <Icon name={icons.chevron_right}/>
    </Tool>
    <label
      data-tip="Slide the letters to the right of it too, so that only one gap changes"
      data-tip-keys="Shift"
    >
      <input
        type="checkbox"
        role="switch"
        checked={hand.brings_rest}
        on.change={hand.set_brings_rest(checked)}
      />
      "Bring the rest"
    </label>
    <button
      class="ghost"
      data-tip="Move each line to the middle of the face"
      data-tip-keys="C"
      on.click={hand.center()}
    >
      "Center"
    </button>
  </div>
}

view SizeTools() {
  form = hand.chosen?.shape.form else :full
  n = hand.selected?.line else 0
  (line, place) = (workshop.lines[n], in_line(n, workshop.lines.size))

  <div>
    <button class="size" disabled={hand.chosen is none} on.click={hand.toggle_size()}>
      if form.is_small { "Restore" } else { "Make small" }
    </button>
    <Tool
      label="Raise"
      data-tip-keys="↑"
      disabled={form.lowered(-1) is none}
      on.click={hand.lower(-1)}
    >
      <Icon name={icons.chevron_up}/>
    </Tool>
    <Tool
      label="Lower"
      data-tip-keys="↓"
      disabled={form.lowered(1) is none}
      on.click={hand.lower(1)}
    >
      <Icon name={icons.chevron_down}/>
    </Tool>
    <span id="allowance">
      "{line.small_count()} of {most_small(line.letters.size)} small{place}"
    </span>
  </div>
}

view HistoryTools() {
  <div>
    <Tool label="Undo" disabled={not workshop.can_undo} on.click={hand.undo()}>
      <Icon name={icons.undo_2}/>
    </Tool>
    <Tool label="Redo" disabled={not workshop.can_redo} on.click={hand.redo()}>
      <Icon name={icons.redo_2}/>
    </Tool>
    <button class="ghost" on.click={hand.start_over()}>"Start over"</button>
    <button class="ghost" on.click={hand.ask_master()}>"Hint"</button>
  </div>
}

// A button that shows only an icon.
view Tool(label: Str, children: view(), ...button) {
  <button class="icon" aria-label={label} data-tip={label} ...>children()</button>
}
