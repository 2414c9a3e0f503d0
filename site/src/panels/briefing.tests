import test_tabs { css, open_blank_tab }
import ../helpers { open_at }

with test_tabs

test "on a tablet, the switch that has the focus isn't behind the button" {
  set_time_limit(120s)
  tab = open_at(768, 1024, "/?day=sunday&group=2")
  tab.press("shift+tab")
  expect tab.is_focused("Spell out each crossing in words")
  expect not tab.bounding_box(css(":focus")).overlaps(tab.bounding_box(css(".actions")))
}
