import test_tabs { css, open_tab, role, wait }
import ./helpers { answer_known_group, known_group, type_keys, watch_to_the_end }

with test_tabs

test "P starts, pauses and resumes" {
  tab = open_tab("/")
  tab.press("p")
  expect tab.is_visible("Keep counting…")
  tab.press("p")
  expect tab.is_visible("Everyone’s holding still")
  tab.press("p")
  expect tab.is_visible("Keep counting…")
}

test "J and K step through a replay" {
  tab = answer_known_group("2 0 3")
  tab.press("j")
  expect tab.is_visible("Crossing 11: 2 tourists from Rose to Fern")
  tab.press("j")
  tab.press("j")
  tab.press("k")
  expect tab.is_visible("Crossing 10: 1 tourist from Sun to Fern")
}

test "J and K show nothing before the answer is in" {
  tab = open_tab(known_group)
  tab.press("p")
  wait(2s)
  tab.press("j")
  expect tab.count(css(".lit, .halo")) == 0
}

test "the tourists wait for someone who opens the help" {
  tab = open_tab("/")
  tab.click("Let them in")
  tab.click("How to play")
  expect tab.has_text(role(:dialog), "Replay the next crossing")
  tab.press("p")
  tab.click("Got it")
  expect tab.count(role(:dialog)) == 0 and tab.is_visible("Everyone’s holding still")
}

test "no key lifts the roofs or winds the clock while the question waits" {
  tab = open_tab(known_group)
  watch_to_the_end(tab)
  type_keys(tab, "p j k enter")
  wait(2s)
  expect tab.is_visible("Is everyone back aboard?")
  expect tab.count(css(".lifted, .shield, .tourist")) == 0 and tab.count(css(".passenger")) == 4
}

test "a digit isn't an answer if it's part of a shortcut, or is typed into the help" {
  tab = open_tab(known_group)
  watch_to_the_end(tab)
  type_keys(tab, "ctrl+1 alt+2 ? 3")
  tab.click("Got it")
  expect tab.count(css("input:checked")) == 0
  tab.press("4")
  expect tab.is_checked("4 in Rose")
}
