import icons { Icon }
import ../game
import ./history { History }

pub view Masthead() {
  var is_journal_open = false

  <header class="masthead">
    <span class="hint">
      if game.phase is not :welcome { "Plain {game.country.number} · {game.country.level.label}" }
    </span>
    if game.phase is not :studying {
      <button class="ghost small" on.click={@is_journal_open = true}>
        <Icon name={icons.book_open}/>"Journal"
      </button>
    }
  </header>
  if @is_journal_open {
    <History journal={game.history} on.close={@is_journal_open = false}/>
  }
}
