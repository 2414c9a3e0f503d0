import test_tabs { becomes_true, css, open_tab, wait }
import ../helpers { answer_known_group, answer_with_checks, type_keys, watch_to_the_end }

with test_tabs

test "a copied link brings a friend the same group" {
  tab = answer_known_group("2 0 3")
  expect tab.is_visible("All accounted for!")
  tab.click("Another group")
  expect not tab.address().contains("group")
  watch_to_the_end(tab)
  type_keys(tab, "0 0 0 enter")
  tab.click("Dare a friend with this group")
  expect tab.is_visible("Link copied. Your friend will see the very same crossings.")

  link = tab.copied() else panic("nothing was copied")
  friend = open_tab("/?{link.cut('?').1 else ""}", browser: "friend")
  expect friend.is_visible("Thursday · Roundabout Hall")
  watch_to_the_end(friend)
  type_keys(friend, "0 0 0 enter")
  expect friend.texts(css(".marks li")) == tab.texts(css(".marks li"))
}

test "a copied link has radio=on exactly when the go had checks" {
  with_checks = answer_with_checks("1 0 2", "1 1 0", "2 0 3")
  with_checks.click("Dare a friend with this group")
  expect with_checks.copied()?.ends_with("/?day=thursday&group=1&radio=on") == true

  without = open_tab(helpers.known_group_with_checks)
  without.click("Radio checks")
  watch_to_the_end(without)
  type_keys(without, "2 0 3 enter")
  without.click("Dare a friend with this group")
  expect without.copied()?.ends_with("/?day=thursday&group=1") == true
}

pub data FakeCopier { is_willing: Bool }

pub FakeCopier is Copier {
  fn write(self, _text: Str) -> Copier.write {
    if @is_willing { :copied } else { :refused }
  }
}

test "each notice replaces the last, and goes after five seconds" {
  tab = answer_known_group("2 0 3")
  for _ in 0..3 {
    tab.click("Dare a friend with this group")
    wait(4s)
    expect tab.count(css(".toast")) == 1
  }

  wait(2s)
  expect tab.count(css(".toast")) == 0
}

test "a link that couldn't be copied is shown until it's dismissed, once"
    with Copier = FakeCopier { is_willing: false } {
  tab = answer_known_group("2 0 3")
  for _ in 0..3 { tab.click("Dare a friend with this group") }
  wait(1m)
  expect tab.has_text(css(".toast"), "This browser wouldn’t copy the link, which is http")
  expect tab.has_text(css(".toast"), "/?day=thursday&group=1")
  expect not tab.is_visible(css(".toast > :not(span, .toast-dismiss)"))
  tab.click("Dismiss")
  expect tab.count(css(".toast")) == 0
}

test "someone at a keyboard isn't told of a key for the notice's blank button" {
  tab = answer_known_group("2 0 3")
  tab.press_in("Dare a friend with this group", "enter")
  expect tab.is_visible(css(".toast")) and tab.count(css(".toast > kbd")) == 1
  expect not tab.is_visible(css(".toast > kbd"))
}

test "a notice is hidden while the tourists walk or are paused, and is back at the sheet"
    with Copier = FakeCopier { is_willing: false } {
  tab = answer_known_group("2 0 3")
  tab.click("Dare a friend with this group")
  tab.click("Another group")
  expect tab.has_text(css(".toast"), "/?day=thursday&group=1") and tab.is_visible(css(".toast"))
  for button in ["Let them in", "Pause", "Resume"] {
    tab.click(button)
    expect not tab.is_visible(css(".toast"))
  }

  expect becomes_true(90s, () => tab.is_visible("Is everyone back aboard?"))
  expect tab.has_text(css(".toast"), "/?day=thursday&group=1") and tab.is_visible(css(".toast"))
}
