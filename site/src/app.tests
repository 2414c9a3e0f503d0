import test_tabs { becomes_true, css, open_tab, wait }
import ./helpers { answer_known_group, clock }

with test_tabs

test "the example in README.md runs as it's shown" {
  tab = answer_known_group("2 1 2")
  expect tab.texts(css("h2, .top-line, .total")) == [
    "1 of 3 towers right",
    "Missing crossing 10 would explain your answer.",
    "5 still indoors and 4 on the bus make 9.",
  ]

  expect tab.texts(css(".marks strong")) == ["2", "0", "3"]
  tab.click(css(".top-line"))
  expect tab.is_visible("Crossing 10: 1 tourist from Sun to Fern")
}

test "each day has its own castle" {
  tab = open_tab("/")
  expect tab.texts(css(".roof .name")) == ["Rose", "Sun"]
  expect (tab.count(css(".doorway")), tab.count(css(".bridge"))) == (1, 1)
  tab.click("Sunday")
  expect tab.texts(css(".roof .name")) == ["Rose", "Sun", "Fern", "Moon"]
  expect (tab.count(css(".doorway")), tab.count(css(".bridge"))) == (3, 4)
}

test "the whole group begins on the lawn" {
  tab = open_tab("/")
  expect tab.count(css(".tourist")) == 7
  tab.click("Sunday")
  expect tab.count(css(".tourist")) == 12
}

test "nobody moves until they're let in, or while the game is paused" {
  tab = open_tab("/")
  tab.set_frame_rate(10)
  wait(5s)
  expect tab.count(css(".tourist")) == 7
  tab.click("Let them in")
  wait(2s)
  tab.click("Pause")
  paused_at = tab.attribute(css("progress"), "value")
  wait(90s)
  expect tab.attribute(css("progress"), "value") == paused_at
  tab.click("Resume")
  expect becomes_true(60s, () => tab.is_visible("Is everyone back aboard?"))
  expect tab.count(css(".tourist")) == 0 and 0 < tab.count(css(".passenger")) < 7
}

test "the tourists wait while the tab is hidden" {
  tab = open_tab("/")
  tab.click("Let them in")
  wait(1s)
  tab.hide()
  wait(90s)
  tab.show()
  wait(100ms)
  expect 1000 < clock(tab) < 1400
}

test "a faster pace runs the visit faster" {
  (pace, expected) = each(("Stroll", 2000), ("Brisk", 2700), ("Dash", 3400))
  tab = open_tab("/")
  tab.click(pace)
  tab.click("Let them in")
  wait(2s)
  expect expected - 100 < clock(tab) <= expected
}

test "the page survives someone pressing things at random" {
  set_time_limit(120s)
  tab = if each(true, false) { answer_known_group("0 0 3") } else { open_tab("/") }
  tab.run_random_steps(40)
}
