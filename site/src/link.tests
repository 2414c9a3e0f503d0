// Opening a link. Copying one is tested in panels/sharing.tests.
import test_tabs { open_tab }

with test_tabs

test "the switch is off unless the link says radio=on" {
  (query, is_on) = each(("", false), ("radio=on", true), ("radio=off", false), ("radio=", false))
  expect open_tab("/?{query}").is_checked("Radio checks") == is_on
}

test "a damaged link still gives a game" {
  query = each(
    "day=someday&group=x",
    "group=-9223372036854775808",
    "group=99999999999999999999",
    "day=&group=",
  )
  expect open_tab("/?{query}").is_visible("7 tourists, 2 towers")
}

test "a link that names only a day doesn't bring that day back after another is chosen" {
  tab = open_tab("/?day=sunday")
  tab.click("Monday")
  tab.reload()
  expect tab.is_visible("Monday · Little Wicket")
}

test "whatever a link named, choosing a day leaves the address saying none of it" {
  parts = [
    each("", "day=sunday", "day=someday"), each("", "group=5", "group="), each("", "radio=on"),
  ]
  tab = open_tab("/?{parts.join("&")}")
  tab.click("Tuesday")
  expect not ["day", "group", "radio"].any(name => tab.address().contains(name))
}
