// What the player needs next is on the screen, and isn't behind anything that stays put while the
// page scrolls.
import test_tabs { BrowserTab, css }
import ./helpers { at_sundays_question, encloses, type_keys, window_box, window_shapes }

with test_tabs

fn expect_in_sight(tab: BrowserTab, width: Int, height: Int, selector: Str) {
  box = tab.bounding_box(css(selector))
  expect encloses(window_box(width, height), box)
  if tab.count(css(".paper {selector}")) > 0 {
    expect encloses(tab.bounding_box(css(".paper")), box)
  }

  for cover in tab.bounding_boxes(css(":is(.stage, .actions, .names):not(:has({selector}))")) {
    expect not cover.overlaps(box)
  }
}

test "what a full sheet comes to is in sight, whether it's typed or picked" {
  set_time_limit(120s)
  tab = at_sundays_question()
  for (width, height) in window_shapes {
    tab.resize(width, height)
    for counts in ["4 4 4 4", "1 1 1 1"] {
      type_keys(tab, "backspace backspace backspace backspace {counts}")
      expect_in_sight(tab, width, height, ".reading")
    }

    // With a pointer, it has to show when the button that it explains does.
    for tower in ["Rose", "Sun", "Fern", "Moon"] { tab.click("5 in {tower}") }
    tab.hover("Lift the roofs")
    expect_in_sight(tab, width, height, ".reading")
  }
}
