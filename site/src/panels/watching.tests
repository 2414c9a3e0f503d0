import test_tabs { css, open_tab, wait }
import ../helpers { known_group }

with test_tabs

test "the crossings that are under way are put in words, which show if they were asked for" {
  is_asked_for = each(true, false)
  tab = open_tab(known_group)
  tab.set_frame_rate(10)
  if is_asked_for { tab.click("Spell out each crossing in words") }
  tab.click("Let them in")
  wait(7s)
  expect tab.texts(css(".spelled-out p")) == ["1 tourist into Rose", "2 tourists from Rose to Fern"]
  wait(3s)
  expect tab.texts(css(".spelled-out p"))
    == ["2 tourists from Rose to Fern", "1 tourist out of Rose"]
  expect tab.count(css(".spelled-out:not(.sr-only)")) == Int(is_asked_for)
}
