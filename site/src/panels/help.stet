import icons { Icon }
import widgets/dialog
import widgets/shortcuts
import ../keys
import ../rules/phrase { most_lines }
import ../rules/rank { journeymans_score }
import ../rules/wall { wall }

pub view Help() {
  var is_open = false

  <button
    class="icon ghost"
    aria-label="How to play"
    data-tip="How to play"
    on.click={@is_open = true}
  >
    <Icon name={icons.circle_question_mark}/>
  </button>
  if @is_open {
    <dialog.Dialog class="help" aria-label="How to play" on.close={@is_open = false}>
      <h2 tabindex="-1" autofocus>"How to play"</h2>
      <p>
        "The eye judges the space between letters by its area, and not by its width. "
        "Moss shows that area. Bring the name inside the margins, with the same amount of moss in every gap."
      </p>
      <ul>
        <li>
          <b>"Nudge. "</b>
          "Drag a letter. It pushes its neighbors, since {wall} mm of stone must stay between any two."
        </li>
        <li>
          <b>"Nest. "</b>
          "Double-click a letter to make it small, and drag it into an open hollow, such as a C's, an L's or a T's. "
          "One letter in four may be small, but not two side by side."
        </li>
        <li>
          <b>"Join. "</b>
          "Where two uprights face each other, the button under them makes them one stroke."
        </li>
        <li>
          <b>"Lines. "</b>
          "In your own phrase, a slash (/) starts a new line. Up to {most_lines} are judged as one stone."
        </li>
        <li>
          <b>"Correct. "</b>
          "Type the phrase again with one letter changed. A correction keeps your setting."
        </li>
      </ul>
      <p>
        "The typical gap is the median, and the flag marks the one that's furthest from it. "
        "Evenness is 100, less two for each percent by which the average gap misses. "
        "A master's work needs at least the master's score. "
        "Below that, it's a journeyman's from {journeymans_score}, or else an apprentice's."
      </p>
      <shortcuts.Sheet commands={keys.all}/>
      <footer>
        <button class="primary" on.click={@is_open = false}>"Back to the stone"</button>
      </footer>
    </dialog.Dialog>
  }
}
