// What the player needs next on the clipboard is in sight: the sheet, the spelled-out crossings,
// the top of the verdict, and whatever has the focus.
import test_tabs { BrowserTab, css, open_tab, wait }
import ../helpers {
  answer_with_checks, at_sundays_question, crossing_8_top_line, encloses, give_counts, known_group,
  open_at, slip_after_the_checks, type_keys, wait_for_check, watch_to_the_end,
  watch_to_the_first_check,
}
import ./measuring {
  expect_apart, expect_in_sight, expect_to_fit, pause_and_words, scroll_from_the_top, window_box,
  window_shapes,
}

with test_tabs

test "what a full sheet comes to is in sight, whether it's typed or picked" {
  set_time_limit(120s)
  tab = at_sundays_question()
  for (width, height) in window_shapes {
    tab.resize(width, height)
    for counts in ["4 4 4 4", "1 1 1 1"] {
      type_keys(tab, "backspace backspace backspace backspace {counts}")
      expect_in_sight(tab, width, height, ".reading")
    }

    // With a pointer, it has to show when the button that it explains does.
    for tower in ["Rose", "Sun", "Fern", "Moon"] { tab.click("5 in {tower}") }
    tab.hover("Lift the roofs")
    expect_in_sight(tab, width, height, ".reading")
  }
}

test "in a short window, the reason for refusing an answer isn't behind the button" {
  set_time_limit(120s)
  tab = at_sundays_question()
  tab.resize(1280, 570)
  type_keys(tab, "4 4 4 4 enter")
  expect_apart(tab, css(".reading"), "Lift the roofs")
}

test "on a phone, a check's heading is in sight, and so are the castle and Pause once it's answered" {
  set_time_limit(120s)
  (width, height) = each((320, 568), (568, 320), (844, 390))
  tab = open_at(width, height, "/?day=sunday&group=77&radio=on")
  tab.click("Dash")
  watch_to_the_first_check(tab)
  expect_in_sight(tab, width, height, "#question")
  for tower in ["Rose", "Sun", "Fern", "Moon"] { tab.click("1 in {tower}") }
  tab.click("Radio it in")
  expect encloses(window_box(width, height), tab.bounding_box(css(".stage")))
  expect tab.is_focused("Pause")
  expect_in_sight(tab, width, height, ":focus")
}

test "on an upright phone, every crossing is spelled out in sight, from the top of the page" {
  set_time_limit(5m)
  (width, height, radio) = each((360, 640, "off"), (320, 568, "off"), (375, 553, "on"))
  tab = open_at(width, height, "/?day=sunday&group=77&radio={radio}")
  tab.set_frame_rate(5)
  tab.click("Spell out each crossing in words")
  scroll_from_the_top(tab, 0.0)
  tab.click("Let them in")
  var seen = read_to_the_next_sheet(tab, width, height)
  if radio == "on" {
    for counts in ["1 0 4 2", "3 5 0 0"] {
      type_keys(tab, "{counts} enter")
      seen += read_to_the_next_sheet(tab, width, height)
    }
  }

  expect seen == 18 and tab.is_visible("Is everyone back aboard?")
}

// The heights are the least, and those round which the layout or the castle's size changes. There's
// always room for three rows of words, so one look does for the whole stretch.
test "in any upright window, the words are in sight wherever the briefing or a check was scrolled" {
  set_time_limit(5m)
  width = each(320, 390, 553, 768)
  tab = open_at(1280, 800, "/?day=monday&group=2&radio=on", has_touch: each(true, false))
  tab.set_frame_rate(5)
  tab.click("Spell out each crossing in words")
  for height in [553, 640, 768, 899, 900, 1200].filter(height => height >= width) {
    tab.resize(width, height)
    for distance in [0.0, 150.0, 2000.0] {
      tab.click("Monday")
      scroll_from_the_top(tab, distance)
      tab.press("p")
      expect_walk_to_fit(tab, width, height)
      tab.press("p")
      expect_walk_to_fit(tab, width, height)
    }

    tab.press("p")
    for check, distance in [0.0, 2000.0] {
      wait_for_check(tab, check + 1)
      type_keys(tab, "0 0")
      scroll_from_the_top(tab, distance)
      tab.press("enter")
      expect_walk_to_fit(tab, width, height)
    }
  }
}

// Returns how many crossings were spelled out.
fn read_to_the_next_sheet(tab: BrowserTab, width: Int, height: Int) -> Int {
  var seen = 0, before = List<Text>()
  while tab.count(css("#question")) == 0 {
    rows = tab.texts(css(".spelled-out p"))
    if rows != before { expect_walk_to_fit(tab, width, height) }
    for row in rows {
      if before.find(row) is some(at) { _ = before.remove(at) } else { seen += 1 }
    }

    before = rows
    wait(400ms)
  }

  seen
}

// The castle has the size that it has at a sheet, and Pause and the words are beneath it.
fn expect_walk_to_fit(tab: BrowserTab, width: Int, height: Int) {
  stage = tab.bounding_box(css(".stage"))
  expect encloses(window_box(width, height), stage) and stage.width >= F64(width)
  expect stage.height >= min(F64(width) * 5.0 / 7.0, F64(height) * 0.48) - 0.25
  expect_in_sight(tab, width, height, pause_and_words)
  expect not tab.overflows_horizontally(css(".spelled-out"))
}

test "on a laptop, a slip in the third stretch is named in sight" {
  set_time_limit(120s)
  tab = slip_after_the_checks()
  expect tab.texts(css(".top-line")) == [crossing_8_top_line]
  expect_in_sight(tab, 1280, 800, ".top-line")
}

test "on an upright phone, the slip is named in sight, and Tab and Enter play it" {
  set_time_limit(120s)
  tab = open_at(360, 640, known_group)
  watch_to_the_end(tab)
  type_keys(tab, "1 0 3 enter")
  expect tab.texts(css(".top-line"))
    == ["Counting crossing 1 as 1 tourist would explain your answer. So would 3 others."]
  expect_in_sight(tab, 360, 640, ".top-line")
  type_keys(tab, "tab enter")
  expect tab.is_visible("Crossing 1: 2 tourists into Rose")
}

test "on a phone on its side, the slip is named in sight, and plays with the whole castle in view" {
  set_time_limit(120s)
  tab = open_at(640, 360, "/?day=sunday&group=77&radio=on")
  watch_to_the_first_check(tab)
  give_counts(tab, "1 0 4 2", "3 5 0 2", "2 0 0 7")
  expect tab.texts(css(".top-line")) == ["Missing crossing 11 would explain your answer."]
  expect_in_sight(tab, 640, 360, ".top-line")

  tab.click(css(".top-line"))
  wait(2s)
  expect tab.is_visible("Crossing 11: 2 tourists out of Moon")
  expect_to_fit(tab, 640, 360)
}

test "the verdict's top line is in sight, however far the sheet was scrolled to answer it" {
  set_time_limit(120s)
  (width, height) = each((1280, 800), (360, 640), (640, 360))
  (counts, line) = each(([2, 0, 0, 4], ".top-line"), ([1, 1, 1, 1], ".top-line-without-slip"))
  tab = open_at(width, height, "/?day=sunday&group=77")
  tab.click("Dash")
  watch_to_the_end(tab)
  for i, tower in ["Rose", "Sun", "Fern", "Moon"] { tab.click("{counts[i]} in {tower}") }
  tab.scroll_by("Lift the roofs", 0.0, 2000.0)
  tab.click("Lift the roofs")
  expect tab.is_focused(css("h2"))
  expect_in_sight(tab, width, height, line)
}

test "with the storage full, the verdict says so in sight, and that keeps off the next go" {
  set_time_limit(120s)
  (width, height) = each((640, 360), (360, 640), (320, 480))
  tab = open_at(width, height, known_group, is_storage_full: true)
  watch_to_the_end(tab)
  type_keys(tab, "2 0 3")
  scroll_from_the_top(tab, 0.0)
  tab.press("enter")
  warning = css("[role=alert]")
  expect tab.has_text(warning, "Your stars couldn’t be saved on this device.")
  expect_in_sight(tab, width, height, "[role=alert]")

  tab.press_in("Another group", "enter")
  expect not tab.is_visible(warning)
  tab.click("Let them in")
  expect not tab.is_visible(warning)
}

test "on a tablet, the switch that has the focus isn't behind the button" {
  set_time_limit(120s)
  tab = open_at(768, 1024, "/?day=sunday&group=2")
  tab.press("shift+tab")
  expect tab.is_focused("Spell out each crossing in words")
  expect_in_sight(tab, 768, 1024, ":focus")
}

test "on every screen, whatever Tab reaches is in sight" {
  set_time_limit(5m)
  tab = open_tab("/?day=sunday&group=2")
  tab_to_and_fro(tab, "Stroll", "Let them in")
  watch_to_the_end(tab)
  tab_to_and_fro(tab, "0 in Rose", "Lift the roofs")
  tab.focus("0 in Rose")
  type_keys(tab, "4 0 5 2 enter")
  tab_to_and_fro(tab, css(".top-line"), css("#crossing-18"))
}

test "so is every slip of a verdict that has three stretches" {
  set_time_limit(5m)
  tab = answer_with_checks("0 0 2", "1 0 0", "2 0 2")
  expect [1, 2, 3].all(number => tab.count(css("#stretch-{number} .listed-slip")) > 0)
  tab_to_and_fro(
    tab,
    css("#stretch-1 li:first-child .listed-slip"),
    "Dare a friend with this group",
  )
}

fn tab_to_and_fro(tab: BrowserTab, first: Str, last: Str) {
  tab.focus(first)
  for (width, height) in window_shapes {
    tab.resize(width, height)
    for (key, end) in [("tab", last), ("shift+tab", first)] {
      while not tab.is_focused(end) {
        tab.press(key)

        // A column of the chart is taller than the room under a small castle.
        expect_in_sight(tab, width, height, ":focus", middle_will_do: true)
      }
    }
  }
}
