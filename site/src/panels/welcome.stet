import ../game
import ../rules/plain { Level }

pub view Welcome() {
  <h1>"Before the Dust Arrives"</h1>
  <p class="lead">
    "A sandstorm is coming, and tonight's caravan will have only your memory to steer by."
  </p>
  <ol>
    <li>
      <b>"Look."</b> " You have a few seconds to learn where the wells, towers and trees stand."
    </li>
    <li><b>"Draw."</b> " When the dust has covered them, put each one on a blank map."</li>
    <li><b>"Compare."</b> " See how your memory shifted, shrank and bent the country."</li>
  </ol>
  if game.invitation is some(number) { <p>"You've been sent to plain {number}."</p> }
  <LevelChoice/>
  <div class="onward">
    <button class="primary large" autofocus on.click={game.start()}>"Climb the lookout"</button>
  </div>
  <p class="hint">"These are the nine landmarks. Each plain sets them out differently."</p>
}

view LevelChoice() {
  <div class="levels" role="group" aria-label="Level">
    for level in Level.all {
      <button
        class="plain tile"
        aria-label={level.label}
        aria-pressed={game.level == level}
        on.click={game.choose_level(level)}
      >
        <b>{level.label}</b>
        <small>"{level.landmarks} landmarks"</small>
        <small>"{level.seconds} seconds"</small>
      </button>
    }
  </div>
}
