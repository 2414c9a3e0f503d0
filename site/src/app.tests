import test_tabs { css, open_tab }

with test_tabs

test "each day has its own castle" {
  tab = open_tab("/")
  expect tab.texts(css(".roof .name")) == ["Rose", "Sun"]
  expect (tab.count(css(".doorway")), tab.count(css(".bridge"))) == (1, 1)
  tab.click("Sunday")
  expect tab.texts(css(".roof .name")) == ["Rose", "Sun", "Fern", "Moon"]
  expect (tab.count(css(".doorway")), tab.count(css(".bridge"))) == (3, 4)
}

test "the whole group begins on the lawn" {
  tab = open_tab("/")
  expect tab.count(css(".tourist")) == 7
  tab.click("Sunday")
  expect tab.count(css(".tourist")) == 12
}
