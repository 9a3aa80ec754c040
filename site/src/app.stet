import widgets/shortcuts
import widgets/tabs
import widgets/tooltips
import ./advice
import ./keys
import ./panels/handles { Handles }
import ./panels/help { Help }
import ./panels/joins { Joins }
import ./panels/orders { Orders, OwnPhrase }
import ./panels/readings { Readings }
import ./panels/tools { Tools }
import ./pictures/draft { Draft }
import ./pictures/scene { Scene }
import ./workshop

view Page() {
  var listener = shortcuts.Listener()

  <main
    class="dark"
    on.keydown={if @listener.press(event, keys.commands) is some(key) { keys.run(key) }}
  >
    <header>
      <h1>"Letters for the Stone"</h1>
      <Orders/>
      <OwnPhrase/>
      <Help/>
    </header>
    <tabs.Panel id="orders" class="sky">
      <p class="advice" class.notice={workshop.notice is not none} role="status">
        {
          workshop.notice
            else advice.next_step(workshop.job, workshop.line.letters, workshop.survey)
        }
      </p>
      <Scene stone={workshop.job.stone}>
        <Draft stone={workshop.job.stone} letters={workshop.line.letters} survey={workshop.survey}/>
        <Handles/>
        <Joins/>
      </Scene>
    </tabs.Panel>
    <Tools/>
    <footer class="tally"><Readings/></footer>
    <tooltips.Tooltips/>
  </main>
}
