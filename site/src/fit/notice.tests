// No notice covers "Let them in", and none shows while the tourists walk.
import test_tabs { BrowserTab, css, open_tab, wait }
import ../helpers { encloses, known_group, open_at, type_keys, watch_to_the_end }
import ../panels/sharing { Copier, FakeCopier }
import ../tour/week { Day }
import ./measuring { expect_apart, scroll_from_the_top, window_box }

with test_tabs

// Toasts, Stet's own notices, and whatever else floats over the page or warns of something.
const any_notice = "[popover] > *, [role=alert]"

fn expect_start_to_be_clear(tab: BrowserTab) { expect_apart(tab, css(any_notice), "Let them in") }

// A way from a verdict to a briefing. Each day's briefing puts the start at its own height.
data Dare {
  windows: List<(Int, Int)>,
  answer: Text = "2 0 3",
  copies: Int = 1,
  onward: List<Text> = ["Another group"],
  has_touch: Bool = false,
}

fn dares() -> List<Dare> {
  [
    Dare { windows: [(568, 320), (640, 360), (844, 390), (360, 640), (1280, 570)] },
    Dare { windows: [(1133, 744), (1024, 768)], has_touch: true },
    Dare { windows: [(1280, 741), (1280, 800)], copies: 3 },
    Dare {
      windows: [(360, 640), (768, 1024), (1280, 570), (1366, 700), (1280, 741)],
      answer: "1 0 3",
      onward: Day.all.map(day => "{day.title}"),
    },
  ]
}

test "after a dare, the notice is in the window and clear of the start, and goes when that's pressed" {
  set_time_limit(120s)
  dare = each(dares())
  (width, height) = each(dare.windows)
  tab = at_the_verdict(dare, width, height)
  for _ in 0..dare.copies { dare.press(tab, "Dare a friend with this group") }
  for button in dare.onward {
    dare.press(tab, button)
    expect tab.is_visible(css(".toast"))
    expect_start_to_be_clear(tab)
  }

  // The notice is looked at again once it has had time to settle.
  wait(1s)
  expect tab.is_visible("Link copied. Your friend will see the very same crossings.")
  expect encloses(window_box(width, height), tab.bounding_box(css(".toast")))
  expect_start_to_be_clear(tab)

  dare.press(tab, "Let them in")
  expect tab.is_visible("Keep counting…") and not tab.is_visible(css(".toast"))
}

// A tablet has its size from the start, and a window with a mouse is resized at the verdict.
fn at_the_verdict(dare: Dare, width: Int, height: Int) -> BrowserTab {
  tab = if dare.has_touch {
    open_at(width, height, known_group, has_touch: true)
  } else {
    open_tab(known_group)
  }

  watch_to_the_end(tab)
  type_keys(tab, "{dare.answer} enter")
  tab.resize(width, height)
  tab
}

fn Dare.press(self, tab: BrowserTab, button: Str) {
  if @has_touch { tab.tap(button) } else { tab.click(button) }
}

// A grid of shapes, with the sizes round which the layout changes.
fn many_windows() -> List<(Int, Int)> {
  [320, 568, 639, 640, 900, 1133, 1920].flat_map(
    width => [180, 320, 560, 741, 800, 1200].map(height => (width, height))
  )
}

test "in any window, after a failed save and however many links, copied or refused, no notice is over the start or the walk"
    with Copier = FakeCopier { is_willing: each(true, false) } {
  set_time_limit(5m)
  tab = open_at(1280, 800, known_group, has_touch: each(true, false), is_storage_full: true)
  watch_to_the_end(tab)
  type_keys(tab, "2 0 3 enter")
  for _ in 0..8 { tab.press_in("Dare a friend with this group", "enter") }
  tab.press_in("Another group", "enter")
  wait(1s)
  for (width, height) in many_windows() {
    tab.resize(width, height)
    for distance in [0.0, 2000.0] {
      scroll_from_the_top(tab, distance)
      expect_start_to_be_clear(tab)
    }
  }

  tab.press("p")
  for (width, height) in many_windows() {
    tab.resize(width, height)
    expect tab.is_visible("Keep counting…") and not tab.is_visible(css(any_notice))
  }
}
