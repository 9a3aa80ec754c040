import widgets/shortcuts
import widgets/tabs
import widgets/tooltips
import ./advice
import ./century
import ./keys
import ./notice
import ./panels/handles { Handles }
import ./panels/help { Help }
import ./panels/joins { Joins }
import ./panels/orders { Orders, OwnPhrase }
import ./panels/readings { Readings }
import ./panels/tools { Tools }
import ./panels/years { Timeline, Verdict }
import ./pictures/draft { Draft }
import ./pictures/frame { Layout }
import ./pictures/scene { Scene }
import ./pictures/weathered { Weathered }
import ./rules/weather { Change }
import ./story
import ./workshop

live message = if workshop.is_carved {
  story.caption(century.year, workshop.lines, workshop.survey)
} else {
  advice.next_step(workshop.job, workshop.lines, workshop.survey)
}

view Page() {
  var listener = shortcuts.Listener()

  <main
    class="dark"
    class.stacked={Layout.of(workshop.job.stone) == :stacked}
    on.keydown={if @listener.press(event, keys.commands) is some(key) { keys.run(key) }}
  >
    <header>
      <h1>"Letters for the Stone"</h1>
      <Orders/>
      <OwnPhrase/>
      <Help/>
    </header>
    <Outdoors/>
    if workshop.is_carved {
      <Timeline/>
      <footer class="tally"><Verdict/></footer>
    } else {
      <Tools/>
      <footer class="tally">
        <Readings/>
        <button
          id="carve"
          class="primary large"
          disabled={not workshop.fits}
          on.click={century.begin()}
        >
          "Carve it"
        </button>
      </footer>
    }
    <tooltips.Tooltips/>
  </main>
}

view Outdoors() {
  live stone = workshop.job.stone
  live dusk = if workshop.is_carved { Change.wear.by(century.year) } else { 0.0 }

  <tabs.Panel id="orders" class="sky" style.--dusk="{100.0 * @dusk}%">
    <p class="advice" class.notice={notice.text is not none} role="status">
      {notice.text else @message}
    </p>
    <Scene stone={@stone} is_finished={workshop.is_carved}>
      if workshop.is_carved {
        <Weathered
          stone={@stone}
          lines={workshop.lines}
          survey={workshop.survey}
          year={century.year}
        />
      } else {
        <Draft stone={@stone} lines={workshop.lines} survey={workshop.survey}/>
        <Handles/>
        <Joins/>
      }
    </Scene>
  </tabs.Panel>
}
