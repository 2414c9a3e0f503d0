import test_tabs { BrowserTab, becomes_true, css, open_blank_tab, open_tab, wait }
import ./helpers {
  answer_known_group, at_sundays_question, clock, encloses, give_counts, open_at, type_keys,
  wait_for_check, watch_to_the_first_check, window_box, window_shapes,
}
import ./tour/week { Day }

with test_tabs

test "each day has its own castle" {
  tab = open_tab("/")
  expect tab.texts(css(".roof .name")) == ["Rose", "Sun"]
  expect (tab.count(css(".doorway")), tab.count(css(".bridge"))) == (1, 1)
  tab.click("Sunday")
  expect tab.texts(css(".roof .name")) == ["Rose", "Sun", "Fern", "Moon"]
  expect (tab.count(css(".doorway")), tab.count(css(".bridge"))) == (3, 4)
}

test "the whole group begins on the lawn" {
  tab = open_tab("/")
  expect tab.count(css(".tourist")) == 7
  tab.click("Sunday")
  expect tab.count(css(".tourist")) == 12
}

test "nobody moves until they're let in, or while the game is paused" {
  tab = open_tab("/")
  tab.set_frame_rate(10)
  wait(5s)
  expect tab.count(css(".tourist")) == 7
  tab.click("Let them in")
  wait(2s)
  tab.click("Pause")
  paused_at = tab.attribute(css("progress"), "value")
  wait(90s)
  expect tab.attribute(css("progress"), "value") == paused_at
  tab.click("Resume")
  expect becomes_true(60s, () => tab.is_visible("Is everyone back aboard?"))
  expect tab.count(css(".tourist")) == 0 and 0 < tab.count(css(".passenger")) < 7
}

test "the tourists wait while the tab is hidden" {
  tab = open_tab("/")
  tab.click("Let them in")
  wait(1s)
  tab.hide()
  wait(90s)
  tab.show()
  wait(100ms)
  expect 1000 < clock(tab) < 1400
}

test "a faster pace runs the visit faster" {
  (pace, expected) = each(("Stroll", 2000), ("Brisk", 2700), ("Dash", 3400))
  tab = open_tab("/")
  tab.click(pace)
  tab.click("Let them in")
  wait(2s)
  expect expected - 100 < clock(tab) <= expected
}

test "every screen fits a phone, with the whole castle in view" {
  set_time_limit(120s)
  (width, height) = each((360, 640), (640, 360), (740, 360))
  tab = open_at(width, height, "/?day=sunday&group=2")
  expect_to_fit(tab, width, height)
  tab.set_frame_rate(5)
  tab.click("Let them in")
  wait(12s)
  expect_to_fit(tab, width, height)
  expect becomes_true(90s, () => tab.is_visible("Is everyone back aboard?"))
  expect_to_fit(tab, width, height)
  type_keys(tab, "1 1 1 1 enter")
  wait(2s)
  expect_to_fit(tab, width, height)
}

// Before the clipboard narrowed, Sunday's roofs spanned 275.2 pixels here.
test "on a phone on its side, the castle is half as wide again while the tourists walk" {
  set_time_limit(120s)
  tab = open_at(640, 360, "/?day=sunday&group=77&radio=on")
  tab.set_frame_rate(5)
  tab.click("Spell out each crossing in words")
  tab.click("Let them in")
  expect_room_to_watch(tab)
  for check in 1..=2 {
    wait_for_check(tab, check)
    expect_to_fit(tab, 640, 360)
    for tower in ["Rose", "Sun", "Fern", "Moon"] { tab.click("1 in {tower}") }
    tab.click("Radio it in")
    expect_room_to_watch(tab)
  }

  expect becomes_true(30s, () => tab.count(css(".call-outs p")) == 3)
  expect_room_to_watch(tab)
}

fn expect_room_to_watch(tab: BrowserTab) {
  expect_to_fit(tab, 640, 360)
  roofs = tab.bounding_boxes(css(".roof"))
  expect roofs[3].x + roofs[3].width - roofs[0].x >= 1.5 * 275.2

  paper = tab.bounding_box(css(".paper"))
  expect encloses(window_box(640, 360), paper)
  for part in tab.bounding_boxes(css(".paper button, .call-outs, .call-outs p")) {
    expect encloses(paper, part)
  }
}

test "each day's whole castle is in view, in a window of any shape" {
  set_time_limit(120s)
  tab = open_tab("/")
  for (width, height) in [(320, 568), (640, 360), (768, 1024), (1280, 800), (2400, 600)] {
    tab.resize(width, height)
    for day in Day.all {
      tab.click(day.title)
      expect_whole_castle(tab, width, height)
    }
  }
}

test "whichever control plays the replay, the whole castle is in view" {
  set_time_limit(120s)
  tab = at_sundays_question()
  type_keys(tab, "4 0 5 2 enter")
  wait(2s)
  controls = [
    css(".culprit"), css(".suspect"), css(".play"), "Previous crossing", "Next crossing", "Time",
    css("#crossing-1"), css("#crossing-18"),
  ]
  for (width, height) in window_shapes {
    tab.resize(width, height)
    for control in controls {
      tab.click(control)
      expect_whole_castle(tab, width, height)
    }
  }
}

test "on a phone on its side, the slip is named in sight, and plays with the whole castle in view" {
  set_time_limit(120s)
  tab = open_at(640, 360, "/?day=sunday&group=77&radio=on")
  watch_to_the_first_check(tab)
  give_counts(tab, "1 0 4 2", "3 5 0 2", "2 0 0 7")
  expect tab.texts(css(".culprit")) == ["Missing crossing 11 would explain your answer."]
  line = tab.bounding_box(css(".culprit"))
  expect encloses(window_box(640, 360), line)
    and not tab.bounding_box(css(".actions")).overlaps(line)

  tab.click(css(".culprit"))
  wait(2s)
  expect tab.is_visible("Crossing 11: 2 tourists out of Moon")
  expect_to_fit(tab, 640, 360)
}

fn expect_to_fit(tab: BrowserTab, width: Int, height: Int) {
  expect not tab.overflows_horizontally(css("html"))
    and not tab.overflows_horizontally(css(".paper"))
  expect tab.bounding_box(css(".stage")).height >= 230.0
  expect_whole_castle(tab, width, height)
}

// The stage and the picture each cut off whatever is outside them.
fn expect_whole_castle(tab: BrowserTab, width: Int, height: Int) {
  (stage, scene) = (tab.bounding_box(css(".stage")), tab.bounding_box(css(".scene")))
  expect encloses(window_box(width, height), stage)
  expect encloses(stage, scene)
  for part in tab.bounding_boxes(
    css(".roof, .bridge, .doorway, .gravel, .tourist, .shield, .bus")
  ) {
    expect encloses(scene, part)
  }

  // Nothing that's laid over the picture hides a tourist, a way that they walk or a count.
  for overlay in tab.bounding_boxes(css(".stage > *"))[1..] {
    for part in tab.bounding_boxes(css(".tourist, .bridge, .doorway, .gravel, .shield")) {
      expect not overlay.overlaps(part)
    }
  }
}

test "the page survives someone pressing things at random" {
  set_time_limit(120s)
  tab = if each(true, false) { answer_known_group("0 0 3") } else { open_tab("/") }
  tab.run_random_steps(40)
}
