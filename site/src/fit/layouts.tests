// Each closed-up clipboard comes in just the windows that README.md gives for it.
import test_tabs { css }
import ../helpers { open_at, wait_for_check }

with test_tabs

const dateline = "Sunday · Great Kerfuffle"

test "on a small phone on its side, the clipboard narrows while the tourists walk" {
  set_time_limit(120s)
  (width, height, narrows) = each((899, 560, true), (900, 560, false), (899, 561, false))
  tab = open_at(width, height, "/?day=sunday&group=77&radio=on")
  clipboard = css("main > .clipboard")
  tab.set_frame_rate(5)
  tab.click("Let them in")
  expect tab.bounding_box(clipboard).width == if narrows { 152.0 } else { 310.0 }
  expect tab.is_visible(css(".dateline", text: dateline)) == not narrows

  wait_for_check(tab, 1)
  expect tab.bounding_box(clipboard).width == 310.0
  expect tab.is_visible(css(".dateline", text: dateline))
}

test "in an upright window under 900 high, Pause goes beside the heading to make room for the words" {
  set_time_limit(120s)
  (height, has_words, is_beside) = each((899, true, true), (900, true, false), (899, false, false))
  tab = open_at(768, height, "/?day=sunday&group=77")
  if has_words { tab.click("Spell out each crossing in words") }
  tab.click("Let them in")
  (heading, pause) =
    (tab.bounding_box(css("h2", text: "Keep counting…")), tab.bounding_box("Pause"))
  expect (pause.x >= heading.x + heading.width) == is_beside
  expect (pause.y >= heading.y + heading.height) == not is_beside
  expect tab.is_visible(css(".dateline", text: dateline)) == not is_beside
}
