// A button under each pair of letters that can share an upright, or that already does.
import icons { Icon }
import page
import ../hand
import ../wording
import ../pictures/frame { Frame }
import ./join_layout { place_buttons }
import ../rules/letter { Letter }
import ../rules/setting { Position }
import ../workshop

pub view Joins() {
  // A button keeps its size in pixels, so this is its width as a share of the picture's.
  var share = 0.0

  task measure {
    await page.watch_rect(".button-ruler", found => if found is some(ruler) and ruler.width > 0.0 {
      @share = ruler.height / ruler.width
    })
  }

  picture = Frame.around(workshop.job.stone)
  diameter = @share * F64(picture.width)

  <div class="button-ruler"></div>
  for n, line in workshop.lines key n {
    <Buttons line={n} letters={line.letters} diameter={diameter} picture={picture}/>
  }
}

view Buttons(line: Int, letters: [Letter], diameter: F64, picture: Frame) {
  place = wording.in_line(line, workshop.job.stone.line_count)

  for (index, box) in place_buttons(letters, diameter, picture) key index {
    is_joined = letters[index].is_joined
    label = "{if is_joined { "Part" } else { "Join" }} {wording.pair_name(letters, index)}{place}"
    <button
      id="join-{line}-{index}"
      class="join"
      class.joined={is_joined}
      aria-label={label}
      data-tip={label}
      style.left="{picture.across(box.middle)}%"
      style.top="{picture.down(workshop.job.stone.top_of(line) + box.top)}%"
      on.click={hand.toggle_join(Position { line, index })}
    >
      <Icon name={if is_joined { icons.unlink_2 } else { icons.link_2 }}/>
    </button>
  }
}
