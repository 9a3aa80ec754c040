// The buttons that work on the chosen letter, and on the whole line.
import icons { Icon }
import ../workshop

pub view Tools() {
  live has_letter = workshop.selected is not none

  <div class="tools" role="group" aria-label="Tools">
    <div>
      <button
        aria-label="Nudge left"
        data-tip="Nudge left"
        data-tip-keys="←"
        disabled={not @has_letter}
        on.click={workshop.nudge(-1, event.shift)}
      >
        <Icon name={icons.chevron_left}/>
      </button>
      <button
        aria-label="Nudge right"
        data-tip="Nudge right"
        data-tip-keys="→"
        disabled={not @has_letter}
        on.click={workshop.nudge(1, event.shift)}
      >
        <Icon name={icons.chevron_right}/>
      </button>
      <label
        data-tip="Slide every letter to the right too, so that only one gap changes"
        data-tip-keys="Shift"
      >
        <input
          type="checkbox"
          role="switch"
          checked={workshop.brings_rest}
          on.change={workshop.set_brings_rest(checked)}
        />
        "Bring the rest"
      </label>
    </div>
    <div>
      <button
        class="ghost"
        aria-label="Undo"
        data-tip="Undo"
        disabled={not workshop.can_undo}
        on.click={workshop.step_back()}
      >
        <Icon name={icons.undo_2}/>
      </button>
      <button
        class="ghost"
        aria-label="Redo"
        data-tip="Redo"
        disabled={not workshop.can_redo}
        on.click={workshop.step_forward()}
      >
        <Icon name={icons.redo_2}/>
      </button>
      <button class="ghost" on.click={workshop.start_over()}>"Start over"</button>
    </div>
  </div>
}
