import test_tabs { BrowserTab, css, open_blank_tab, open_tab }
import ../helpers {
  answer_known_group, give_counts, known_group, known_group_with_checks, type_keys,
  watch_to_the_end, watch_to_the_first_check,
}

with test_tabs

fn week(tab: BrowserTab) -> Text {
  tab.texts(css("nav .stars")).map(row => "{row.replace("☆", "").char_count()}").join("")
}

fn win_thursday(tab: BrowserTab, pace: Str) {
  tab.visit(known_group)
  tab.click(pace)
  watch_to_the_end(tab)
  type_keys(tab, "2 0 3 enter")
}

fn with_saved(days: Str) -> BrowserTab {
  tab = open_blank_tab()
  tab.store(:local, "progress", "\{\"best_by_day\": \{{days}}}")
  tab
}

test "a perfect count earns its pace's stars, and the best is kept" {
  tab = open_blank_tab()
  win_thursday(tab, "Brisk")
  expect week(tab) == "0002000" and tab.name_of(css(".reward .stars")) == "2 stars"
  win_thursday(tab, "Stroll")
  expect week(tab) == "0002000" and tab.name_of(css(".reward .stars")) == "1 star"
  expect tab.has_text(css(".reward"), "You have 2 of the week’s 21 stars.")
}

test "a count that's nearly right earns nothing" {
  expect week(answer_known_group("2 0 2")) == "0000000"
}

test "the page opens at the first day that hasn't been won" {
  tab = with_saved(`"monday": 1, "tuesday": 3, "friday": 2`)
  tab.visit("/")
  expect week(tab) == "1300200" and tab.is_visible("Wednesday · Three Hats")
}

test "winning the last day that's left finishes the week" {
  (pace, words) =
    each(("Stroll", "all seven days, and have 19 of 21 stars"), ("Dash", "That’s all 21 stars."))
  tab = with_saved(
    `"monday": 3, "tuesday": 3, "wednesday": 3, "friday": 3, "saturday": 3, "sunday": 3`
  )
  win_thursday(tab, pace)
  expect tab.has_text(css(".reward"), words)
}

test "saved stars that make no sense are ignored" {
  tab = with_saved(`"monday": 7`)
  tab.visit("/")
  expect week(tab) == "0000000"
}

test "two tabs that are open together keep each other's stars" {
  first = open_tab(known_group)
  second = open_tab(known_group)
  second.click("Dash")
  watch_to_the_end(second)
  watch_to_the_end(first)
  type_keys(second, "2 0 3 enter")
  type_keys(first, "2 0 3 enter")
  expect week(first) == "0003000" and week(second) == "0003000"
}

test "the pace and the switches are kept for the next day, and only the stars outlast a reload" {
  switches = ["Radio checks", "Spell out each crossing in words"]
  tab = open_tab(known_group_with_checks)
  tab.click("Dash")
  tab.click("Spell out each crossing in words")
  watch_to_the_first_check(tab)
  give_counts(tab, "1 0 2", "1 1 0", "2 0 3")
  tab.click("On to Friday")
  expect tab.is_visible("Friday · Castle Muddle") and tab.is_checked("Dash")
  expect switches.all(switch => tab.is_checked(switch))

  tab.reload()
  expect tab.is_visible("Monday · Little Wicket") and tab.is_checked("Stroll")
  expect not switches.any(switch => tab.is_checked(switch)) and week(tab) == "0003000"
}

test "stars that couldn't be saved show until a reload" {
  tab = open_blank_tab()
  tab.set_storage_full(true)
  win_thursday(tab, "Brisk")
  expect tab.is_visible("Your stars couldn’t be saved on this device.") and week(tab) == "0002000"
  tab.click("Another group")
  expect week(tab) == "0002000"
  tab.reload()
  expect week(tab) == "0000000"
}
