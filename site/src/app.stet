import widgets/toasts
import ./drafting
import ./game
import ./panels/countdown { Countdown }
import ./panels/masthead { Masthead }
import ./panels/results { Results }
import ./panels/tray { Tray }
import ./panels/welcome { Welcome }
import ./stage { Stage }

view Page() {
  <main class="game dark" on.keydown.escape={drafting.cancel_drag()}>
    <div class="stage"><Stage/></div>
    <div id="panel" class="panel">
      <Masthead/>
      match game.phase {
        :welcome => <Welcome/>
        :studying => <Countdown/>
        :mapping => <Tray/>
        :reviewing(report) => <Results report={report}/>
      }
    </div>
    <toasts.ToastList/>
  </main>
}
