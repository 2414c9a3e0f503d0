import test_tabs { BrowserTab, becomes_true, css, open_tab, wait }
import ../fit/measuring { scroll_from_the_top, window_box }
import ../helpers {
  answer_known_group, answer_with_checks, encloses, known_group, open_at, type_keys,
  watch_to_the_end,
}
import ../tour/week { Day }

with test_tabs

test "a copied link brings a friend the same group" {
  tab = answer_known_group("2 0 3")
  expect tab.is_visible("All accounted for!")
  tab.click("Another group")
  expect not tab.address().contains("group")
  watch_to_the_end(tab)
  type_keys(tab, "0 0 0 enter")
  tab.click("Dare a friend with this group")
  expect tab.is_visible("Link copied. Your friend will see the very same crossings.")

  link = tab.copied() else panic("nothing was copied")
  friend = open_tab("/?{link.cut('?').1 else ""}", browser: "friend")
  expect friend.is_visible("Thursday · Roundabout Hall")
  watch_to_the_end(friend)
  type_keys(friend, "0 0 0 enter")
  expect friend.texts(css(".marks li")) == tab.texts(css(".marks li"))
}

test "a copied link has radio=on exactly when the go had checks" {
  with_checks = answer_with_checks("1 0 2", "1 1 0", "2 0 3")
  with_checks.click("Dare a friend with this group")
  expect with_checks.copied()?.ends_with("/?day=thursday&group=1&radio=on") == true

  without = open_tab(helpers.known_group_with_checks)
  without.click("Radio checks")
  watch_to_the_end(without)
  type_keys(without, "2 0 3 enter")
  without.click("Dare a friend with this group")
  expect without.copied()?.ends_with("/?day=thursday&group=1") == true
}

test "on a phone or in a short window, the notice covers neither the start, nor the castle while the tourists walk" {
  set_time_limit(120s)
  (width, height) = each((568, 320), (640, 360), (844, 390), (360, 640), (1280, 570))
  tab = answer_known_group("2 0 3")
  tab.resize(width, height)
  tab.click("Dare a friend with this group")
  tab.click("Another group")
  wait(1s)
  notice = tab.bounding_box(css(".toast"))
  expect tab.is_visible(css(".toast")) and encloses(window_box(width, height), notice)
  expect not notice.overlaps(tab.bounding_box("Let them in"))

  tab.click("Let them in")
  expect not tab.is_visible(css(".toast"))
}

test "the notice is clear of every day's start, wherever the window puts that" {
  set_time_limit(120s)
  (width, height) = each((360, 640), (768, 1024), (1280, 570), (1366, 700), (1280, 741))
  tab = answer_known_group("1 0 3")
  tab.resize(width, height)
  tab.click("Dare a friend with this group")
  for day in Day.all {
    tab.click(day.title)
    expect tab.is_visible(css(".toast"))
    expect not tab.bounding_box(css(".toast")).overlaps(tab.bounding_box("Let them in"))
  }
}

// Toasts, Stet's own notices, and whatever else floats over the page or warns of something.
const any_notice = "[popover] > *, [role=alert]"

fn expect_start_to_be_clear(tab: BrowserTab) {
  start = tab.bounding_box("Let them in")
  for notice in tab.bounding_boxes(css(any_notice)) { expect not notice.overlaps(start) }
}

test "on a tablet on its side, the notice is clear of the start, and a tap there starts the go" {
  set_time_limit(120s)
  (width, height) = each((1133, 744), (1024, 768))
  tab = open_at(width, height, known_group, has_touch: true)
  watch_to_the_end(tab)
  type_keys(tab, "2 0 3 enter")
  tab.tap("Dare a friend with this group")
  tab.tap("Another group")
  wait(1s)
  expect tab.is_visible("Link copied. Your friend will see the very same crossings.")
  expect_start_to_be_clear(tab)
  tab.tap("Let them in")
  expect tab.is_visible("Keep counting…")
}

test "on a laptop, the start is clear after the link is copied three times" {
  set_time_limit(120s)
  tab = answer_known_group("2 0 3")
  tab.resize(1280, each(741, 800))
  for _ in 0..3 { tab.click("Dare a friend with this group") }
  tab.click("Another group")
  wait(1s)
  expect_start_to_be_clear(tab)
}

type FakeCopier { is_willing: Bool }

FakeCopier is Copier {
  fn write(self, _text: Str) -> Copier.write {
    if @is_willing { :copied } else { :refused }
  }
}

test "each notice replaces the last, and goes after five seconds" {
  tab = answer_known_group("2 0 3")
  for _ in 0..3 {
    tab.click("Dare a friend with this group")
    wait(4s)
    expect tab.count(css(".toast")) == 1
  }

  wait(2s)
  expect tab.count(css(".toast")) == 0
}

test "a link that couldn't be copied is shown until it's dismissed, once"
    with Copier = FakeCopier { is_willing: false } {
  tab = answer_known_group("2 0 3")
  for _ in 0..3 { tab.click("Dare a friend with this group") }
  wait(1m)
  expect tab.has_text(css(".toast"), "This browser wouldn’t copy the link, which is http")
  expect tab.has_text(css(".toast"), "/?day=thursday&group=1")
  expect not tab.is_visible(css(".toast > :not(span, .toast-dismiss)"))
  tab.click("Dismiss")
  expect tab.count(css(".toast")) == 0
}

test "a notice is hidden while the tourists walk or are paused, and is back at the sheet"
    with Copier = FakeCopier { is_willing: false } {
  tab = answer_known_group("2 0 3")
  tab.click("Dare a friend with this group")
  tab.click("Another group")
  expect tab.has_text(css(".toast"), "/?day=thursday&group=1") and tab.is_visible(css(".toast"))
  for button in ["Let them in", "Pause", "Resume"] {
    tab.click(button)
    expect not tab.is_visible(css(".toast"))
  }

  expect becomes_true(90s, () => tab.is_visible("Is everyone back aboard?"))
  expect tab.has_text(css(".toast"), "/?day=thursday&group=1") and tab.is_visible(css(".toast"))
}

// A grid of shapes, with the sizes round which the layout changes.
fn many_windows() -> List<(Int, Int)> {
  [320, 568, 639, 640, 900, 1133, 1920].flat_map(
    width => [180, 320, 560, 741, 800, 1200].map(height => (width, height))
  )
}

test "in any window, after a failed save and however many links, copied or refused, no notice is over the start or the walk"
    with Copier = FakeCopier { is_willing: each(true, false) } {
  set_time_limit(5m)
  tab = open_at(1280, 800, known_group, has_touch: each(true, false), is_storage_full: true)
  watch_to_the_end(tab)
  type_keys(tab, "2 0 3 enter")
  for _ in 0..8 { tab.press_in("Dare a friend with this group", "enter") }
  tab.press_in("Another group", "enter")
  wait(1s)
  for (width, height) in many_windows() {
    tab.resize(width, height)
    for distance in [0.0, 2000.0] {
      scroll_from_the_top(tab, distance)
      expect_start_to_be_clear(tab)
    }
  }

  tab.press("p")
  for (width, height) in many_windows() {
    tab.resize(width, height)
    expect tab.is_visible("Keep counting…") and not tab.is_visible(css(any_notice))
  }
}

test "a damaged link still gives a game" {
  query = each(
    "day=someday&group=x",
    "group=-9223372036854775808",
    "group=99999999999999999999",
    "day=&group=",
  )
  expect open_tab("/?{query}").is_visible("7 tourists, 2 towers")
}

test "a link that names only a day doesn't bring that day back after another is chosen" {
  tab = open_tab("/?day=sunday")
  tab.click("Monday")
  tab.reload()
  expect tab.is_visible("Monday · Little Wicket")
}

test "whatever a link named, choosing a day leaves the address saying none of it" {
  parts = [
    each("", "day=sunday", "day=someday"), each("", "group=5", "group="), each("", "radio=on"),
  ]
  tab = open_tab("/?{parts.join("&")}")
  tab.click("Tuesday")
  expect not ["day", "group", "radio"].any(name => tab.address().contains(name))
}
