import test_tabs { BoundingBox, BrowserTab, becomes_true, css, open_blank_tab, open_tab }

pub const known_group = "/?day=thursday&group=1"
pub const known_group_with_checks = "/?day=thursday&group=1&radio=on"

// The browser is set up before the page loads, as a player's is.
pub fn open_at(
  width: Int,
  height: Int,
  address: Str,
  has_touch: Bool = false,
  is_storage_full: Bool = false,
) -> BrowserTab {
  tab = open_blank_tab()
  if has_touch { tab.add_touch_screen() }
  if is_storage_full { tab.set_storage_full(true) }
  tab.resize(width, height)
  tab.visit(address)
  tab
}

pub fn watch_to_the_end(tab: BrowserTab) {
  tab.set_frame_rate(5)
  tab.click("Let them in")
  expect becomes_true(90s, () => tab.is_visible("Is everyone back aboard?"))
}

pub fn type_keys(tab: BrowserTab, keys: Str) {
  for key in keys.split(' ') { tab.press(key) }
}

// The visit's time, while it's being watched.
pub fn clock(tab: BrowserTab) -> Int {
  (tab.attribute(css("progress"), "value") else "").to_int() else panic("there's no clock")
}

// It allows a quarter of a pixel, since positions are rounded when they're drawn.
pub fn encloses(outer: BoundingBox, inner: BoundingBox) -> Bool {
  inner.x >= outer.x - 0.25
    and inner.y >= outer.y - 0.25
    and inner.x + inner.width <= outer.x + outer.width + 0.25
    and inner.y + inner.height <= outer.y + outer.height + 0.25
}

// Answers for a known group of nine. These are its crossings, with the counts worked out by hand.
//
//                       Lawn Rose Sun Fern    Milliseconds
//    1. 2 lawn to Rose    7    2   0   0       700 to  4683
//    2. 1 lawn to Rose    6    3   0   0      4715 to  8438
//    3. 2 Rose to Fern    6    1   0   2      6161 to 11356
//    4. 1 Rose to lawn    7    0   0   2      8525 to 12248
//    5. 1 Fern to Rose    7    1   0   1     11422 to 16357
//    6. 1 Rose to Sun     7    0   1   1     16657 to 19264
//    7. 1 Fern to Rose    7    1   1   0     17365 to 22300
//    8. 2 lawn to Rose    5    3   1   0     19453 to 23436
//    9. 1 lawn to Rose    4    4   1   0     23736 to 27459
//   10. 1 Sun to Fern     4    4   0   1     24786 to 27393
//   11. 2 Rose to Fern    4    2   0   3     27458 to 32653
pub fn answer_known_group(digits: Str) -> BrowserTab {
  tab = open_tab(known_group)
  watch_to_the_end(tab)
  type_keys(tab, "{digits} enter")
  tab
}

pub fn wait_for_check(tab: BrowserTab, number: Int) {
  expect becomes_true(90s, () => tab.is_visible("Radio check {number} of 2"))
}

pub fn watch_to_the_first_check(tab: BrowserTab) {
  tab.set_frame_rate(5)
  tab.click("Let them in")
  wait_for_check(tab, 1)
}

// Gives the counts at both checks and at the end, starting from the first check.
pub fn give_counts(tab: BrowserTab, first: Str, second: Str, last: Str) {
  type_keys(tab, "{first} enter")
  wait_for_check(tab, 2)
  type_keys(tab, "{second} enter")
  expect becomes_true(90s, () => tab.is_visible("Is everyone back aboard?"))
  type_keys(tab, "{last} enter")
}

// The checks follow crossings 3 and 7, and the true counts are 1 0 2, then 1 1 0, then 2 0 3.
pub fn answer_with_checks(first: Str, second: Str, last: Str) -> BrowserTab {
  tab = open_tab(known_group_with_checks)
  watch_to_the_first_check(tab)
  give_counts(tab, first, second, last)
  tab
}

// Both checks are right, and then Rose is one short. This is in open_tab's window, 1280 by 800.
pub fn slip_after_the_checks() -> BrowserTab { answer_with_checks("1 0 2", "1 1 0", "1 0 3") }

// The top line when crossings 8 and 9 are the ones that would explain the answer.
pub const crossing_8_top_line =
  "Counting crossing 8 as 1 tourist would explain your answer. So would 1 other."

// Sunday has the widest castle, and the longest sheet and chart.
pub fn at_sundays_question() -> BrowserTab {
  tab = open_tab("/?day=sunday&group=2")
  watch_to_the_end(tab)
  tab
}
