import test_tabs { css, open_tab, role, wait }
import ./helpers { answer_known_group, known_group }

with test_tabs

test "P starts, pauses and resumes" {
  tab = open_tab("/")
  tab.press("p")
  expect tab.is_visible("Keep counting…")
  tab.press("p")
  expect tab.is_visible("Everyone’s holding still")
  tab.press("p")
  expect tab.is_visible("Keep counting…")
}

test "J and K step through a replay" {
  tab = answer_known_group("2 0 3")
  tab.press("j")
  expect tab.is_visible("Crossing 11: 2 tourists from Rose to Fern")
  tab.press("j")
  tab.press("j")
  tab.press("k")
  expect tab.is_visible("Crossing 10: 1 tourist from Sun to Fern")
}

test "J and K show nothing before the answer is in" {
  tab = open_tab(known_group)
  tab.press("p")
  wait(2s)
  tab.press("j")
  expect tab.count(css(".lit, .halo")) == 0
}

test "the tourists wait for someone who opens the help" {
  tab = open_tab("/")
  tab.click("Let them in")
  tab.click("How to play")
  expect tab.has_text(role(:dialog), "Replay the next crossing")
  tab.press("p")
  tab.click("Got it")
  expect tab.count(role(:dialog)) == 0 and tab.is_visible("Everyone’s holding still")
}
