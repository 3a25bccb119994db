import ../game

pub view Countdown() {
  <div class="countdown">
    if game.seconds_left > 0 {
      <h2>"The dust arrives in"</h2>
      <p role="timer">{game.seconds_left}</p>
      <p class="hint">"Learn where all {game.country.sites.size} landmarks stand."</p>
    } else {
      <h2>"Here it comes."</h2>
    }
  </div>
}
