import browser
import icons { Icon }
import widgets/toasts
import ../game

pub view ShareButton() {
  <button class="ghost small" on.click={copy_link()}>
    <Icon name={icons.link}/>
    "Dare a friend with this group"
  </button>
}

action copy_link() {
  skip if running

  page_address = "{window.location.origin}{window.location.pathname}"
  radio = if game.has_checks { "&radio=on" } else { "" }
  link = "{page_address}?day={game.day.name}&group={game.seed}{radio}"
  if await Clipboard.write(link) {
    toasts.show("Link copied. Your friend will see the very same crossings.", kind: :success)
  } else {
    toasts.show("This browser wouldn’t copy the link, which is {link}", kind: :error, duration: 0s)
  }
}
