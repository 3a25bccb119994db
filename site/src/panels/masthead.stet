import browser
import icons { Icon }
import widgets/toasts
import ../game
import ./history { History }

action copy_link() {
  skip if running

  (here, plain) = (window.location, game.country)
  link = "{here.origin}{here.pathname}?plain={plain.number}&level={plain.level.name}"
  if await Clipboard.write(link) {
    toasts.show("Copied a link to this plain, for a friend to try.", kind: :success)
  } else {
    toasts.show("Send a friend this link: {link}", duration: 0s)
  }
}

pub view Masthead() {
  var is_journal_open = false

  <header class="masthead">
    <span class="hint">
      if game.phase is not :welcome { "Plain {game.country.number} · {game.country.level.label}" }
    </span>
    if game.phase is :reviewing(_) {
      <button class="ghost small" on.click={copy_link()}><Icon name={icons.link}/>"Share"</button>
    }
    if game.phase is not :studying {
      <button class="ghost small" on.click={@is_journal_open = true}>
        <Icon name={icons.book_open}/>"Journal"
      </button>
    }
  </header>
  if @is_journal_open {
    <History journal={game.history} on.close={@is_journal_open = false}/>
  }
}
