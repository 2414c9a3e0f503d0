import browser
import icons { Icon }
import widgets/toasts
import ../game

// The browser's clipboard is behind a port, so that a test can have it refuse.
pub port Copier {
  write(text: Str) within forever -> copied | refused
}

pub data BrowserCopier {}

pub BrowserCopier is Copier {
  fn write(self, text: Str) -> Copier.write {
    if await Clipboard.write(text) { :copied } else { :refused }
  }
}

pub view ShareButton() {
  <button class="ghost small" on.click={copy_link()}>
    <Icon name={icons.link}/>
    "Dare a friend with this group"
  </button>
}

action copy_link() {
  skip if running

  page_address = "{window.location.origin}{window.location.pathname}"
  radio = if game.has_checks { "&radio=on" } else { "" }
  link = "{page_address}?day={game.day.name}&group={game.seed}{radio}"
  if await Copier.write(link) == :copied {
    notify("Link copied. Your friend will see the very same crossings.", :success, 5s)
  } else {
    notify("This browser wouldn’t copy the link, which is {link}", :error, 0s)
  }
}

// Each notice replaces the last, so they never pile up. Only a toast that has a button goes when
// its caller is stopped, so this has a blank one, which style.css hides.
action notify(text: Text, kind: toasts.Kind, duration: Duration) {
  restart if running

  _ = await toasts.show_with_button(text, "", kind: kind, duration: duration)
}
