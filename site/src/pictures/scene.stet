// The stone in its landscape, with room for more layers on top.
import ./frame { Frame, Layout, ground }
import ./landscape { Grass, Landscape }
import ./patches { Tufts }
import ./slab { Slab }
import ../rules/stone { Stone }

// How much of the earth shows under a finished stone.
const earth_shown = 39

// How far a finished stone sinks, as a share of the picture's height.
pub fn sink_percent(stone: Stone) -> F64 {
  frame = Frame.around(stone)
  frame.high(frame.top + frame.height - ground - earth_shown)
}

// The slab's grain is slow to draw, so it has a layer to itself, which a drag doesn't disturb.
pub view Scene(stone: Stone, is_finished: Bool, children: view()) {
  live frame = Frame.around(stone)

  <div id="scene" class="scene">
    <div
      class="board"
      class.finished={is_finished}
      class.stacked={Layout.of(stone) == :stacked}
      style.--sink="{sink_percent(stone)}%"
      style.--units={@frame.width}
      style.--units-high={@frame.height}
    >
      <svg class="backdrop" viewBox={@frame.view_box()} aria-hidden="true">
        <defs><Tufts/></defs>
        <Landscape width={stone.width}/>
      </svg>
      <svg class="slab" viewBox={@frame.view_box()} aria-hidden="true">
        <Slab stone={stone}/>
        <Grass width={stone.width} height={17.0}/>
      </svg>
      children()
    </div>
  </div>
}
