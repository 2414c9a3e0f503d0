import icons { Icon }
import widgets/toasts
import ../game
import ../link

// The browser's clipboard is behind a port, so that a test can have it refuse.
pub port Copier {
  write(text: Str) within forever -> copied | refused
}

pub data BrowserCopier {}

pub BrowserCopier is Copier {
  fn write(self, text: Str) -> Copier.write {
    if await Clipboard.write(text) { :copied } else { :refused }
  }
}

pub view ShareButton() {
  <button class="ghost small" on.click={copy_link()}>
    <Icon name={icons.link}/>
    "Dare a friend with this group"
  </button>
}

action copy_link() {
  skip if running

  address = link.to_group(game.day, game.seed, game.has_checks)
  if await Copier.write(address) == :copied {
    notify("Link copied. Your friend will see the very same crossings.", :success, 5s)
  } else {
    notify("This browser wouldn’t copy the link, which is {address}", :error, 0s)
  }
}

// Where `notify` shows its notice. That outlasts the verdict, so the page draws this.
pub view LinkNotice() {
  <toasts.ToastList class="link-notice" class.out-of-the-way={game.round.phase == :watching}/>
}

// Each notice replaces the last, so they never pile up. Only a toast that has a button goes when
// its caller is stopped, so this has a blank one, which sharing.css hides.
action notify(text: Text, kind: toasts.Kind, duration: Duration) {
  restart if running

  _ = await toasts.show_with_button(text, "", kind: kind, duration: duration)
}
