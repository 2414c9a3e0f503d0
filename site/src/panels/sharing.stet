import browser
import icons { Icon }
import widgets/toasts
import ../game

// The browser's clipboard is behind a port, so that a test can have it refuse.
pub port Copier {
  write(text: Str) within forever -> copied | refused
}

pub data BrowserCopier {}

pub BrowserCopier is Copier {
  fn write(self, text: Str) -> Copier.write {
    if await Clipboard.write(text) { :copied } else { :refused }
  }
}

pub view ShareButton() {
  <button class="ghost small" on.click={copy_link()}>
    <Icon name={icons.link}/>
    "Dare a friend with this group"
  </button>
}

action copy_link() {
  skip if running

  page_address = "{window.location.origin}{window.location.pathname}"
  radio = if game.has_checks { "&radio=on" } else { "" }
  link = "{page_address}?day={game.day.name}&group={game.seed}{radio}"
  if await Copier.write(link) == :copied {
    toasts.show("Link copied. Your friend will see the very same crossings.", kind: :success)
  } else {
    toasts.show("This browser wouldn’t copy the link, which is {link}", kind: :error, duration: 0s)
  }
}
