import ./panels/readings { Readings }
import ./pictures/draft { Draft }
import ./pictures/scene { Scene }
import ./workshop

view Page() {
  <main class="dark">
    <header><h1>"Letters for the Stone"</h1></header>
    <Scene stone={workshop.job.stone}>
      <Draft stone={workshop.job.stone} letters={workshop.line.letters} survey={workshop.survey}/>
    </Scene>
    <footer class="tally"><Readings/></footer>
  </main>
}
