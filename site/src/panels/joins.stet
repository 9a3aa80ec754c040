// A button under each pair of letters that can share an upright, or that already does.
import icons { Icon }
import ../wording
import ../pictures/frame { Frame }
import ../rules/letter { Letter }
import ../rules/moves { can_join }
import ../workshop

const level = 122

pub view Joins() {
  (letters, picture) = (workshop.line.letters, Frame.around(workshop.job.stone))

  for index, letter in letters key index {
    if not (letter.is_joined or can_join(letters, index)) { continue }
    label = "{if letter.is_joined { "Part" } else { "Join" }} {wording.pair_name(letters, index)}"
    <button
      class="join"
      class.joined={letter.is_joined}
      aria-label={label}
      data-tip={label}
      style.left="{picture.across(between_uprights(letters[index - 1], letter))}%"
      style.top="{frame.down(level)}%"
      on.click={workshop.toggle_join(index)}
    >
      <Icon name={if letter.is_joined { icons.unlink_2 } else { icons.link_2 }}/>
    </button>
  }
}

// An I that isn't joined yet lists no upright, but its stem is at its middle.
fn between_uprights(earlier: Letter, later: Letter) -> Int {
  from = earlier.x + (earlier.shape.right_upright else 0)
  to = later.x + (later.shape.left_upright else 0)
  (from + to) / 2
}
