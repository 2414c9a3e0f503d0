// The whole castle is in view, and large enough, on every screen.
import test_tabs { BrowserTab, becomes_true, css, open_tab, wait }
import ../helpers { answer_known_group, at_sundays_question, open_at, type_keys, wait_for_check }
import ../tour/week { Day }
import ./measuring {
  expect_apart, expect_in_sight, expect_to_fit, expect_whole_castle, pause_and_words, window_shapes,
}

with test_tabs

test "every screen fits a phone, with the whole castle in view" {
  set_time_limit(120s)
  (width, height) = each((360, 640), (640, 360), (740, 360))
  tab = open_at(width, height, "/?day=sunday&group=2")
  expect_to_fit(tab, width, height)
  tab.set_frame_rate(5)
  tab.click("Let them in")
  wait(12s)
  expect_to_fit(tab, width, height)
  expect becomes_true(90s, () => tab.is_visible("Is everyone back aboard?"))
  expect_to_fit(tab, width, height)
  type_keys(tab, "1 1 1 1 enter")
  wait(2s)
  expect_to_fit(tab, width, height)
}

test "on a phone on its side, the castle is drawn larger while the tourists walk" {
  set_time_limit(120s)
  tab = open_at(640, 360, "/?day=sunday&group=77&radio=on")
  tab.set_frame_rate(5)
  tab.click("Spell out each crossing in words")
  tab.click("Let them in")
  expect_narrow_layout(tab)
  for check in 1..=2 {
    wait_for_check(tab, check)
    expect_to_fit(tab, 640, 360)
    for tower in ["Rose", "Sun", "Fern", "Moon"] { tab.click("1 in {tower}") }
    tab.click("Radio it in")
    expect_narrow_layout(tab)
  }

  expect becomes_true(30s, () => tab.count(css(".spelled-out p")) == 3)
  expect_narrow_layout(tab)
}

// Beside a sheet, Sunday's roofs span 275.2 pixels in this window.
fn expect_narrow_layout(tab: BrowserTab) {
  expect_to_fit(tab, 640, 360)
  roofs = tab.bounding_boxes(css(".roof"))
  expect roofs[3].x + roofs[3].width - roofs[0].x >= 1.5 * 275.2
  expect_in_sight(tab, 640, 360, ".paper, {pause_and_words}")
}

test "each day's whole castle is in view, in a window of any shape" {
  set_time_limit(120s)
  tab = open_tab("/")
  for (width, height) in [(320, 568), (640, 360), (768, 1024), (1280, 800), (2400, 600)] {
    tab.resize(width, height)
    for day in Day.all {
      tab.click(day.title)
      expect_whole_castle(tab, width, height)
    }
  }
}

test "whichever control plays the replay, the whole castle is in view" {
  set_time_limit(120s)
  tab = at_sundays_question()
  type_keys(tab, "4 0 5 2 enter")
  wait(2s)
  controls = [
    css(".top-line"), css(".listed-slip"), css(".play"), "Previous crossing", "Next crossing",
    "Time", css("#crossing-1"), css("#crossing-18"),
  ]
  for (width, height) in window_shapes {
    tab.resize(width, height)
    for control in controls {
      tab.click(control)
      expect_whole_castle(tab, width, height)
    }
  }
}

test "on a phone on its side, a crossing from the chart plays in view, and its caption hides nobody" {
  set_time_limit(120s)
  (width, height, crossing) = each((844, 390, 6), (568, 320, 1))
  tab = answer_known_group("2 0 3")
  tab.resize(width, height)
  tab.click(css("#crossing-{crossing}"))
  expect_whole_castle(tab, width, height)
  expect_apart(tab, css(".captions p"), css(".tourist"))
}
