import ./game
import ./panels/countdown { Countdown }
import ./panels/welcome { Welcome }
import ./stage { Stage }

view Page() {
  <main class="game dark">
    <div class="stage"><Stage/></div>
    <div class="panel">
      <Masthead/>
      match game.phase {
        :welcome => <Welcome/>
        :studying => <Countdown/>
        :mapping => <h2>"Draw what you saw"</h2>
      }
    </div>
  </main>
}

view Masthead() {
  <header class="masthead">
    <span class="hint">
      if game.phase is not :welcome { "Plain {game.country.number} · {game.country.level.label}" }
    </span>
  </header>
}
