import test_tabs { BrowserTab, becomes_true }

pub fn watch_to_the_end(tab: BrowserTab) {
  tab.set_frame_rate(5)
  tab.click("Let them in")
  expect becomes_true(90s, () => tab.is_visible("Is everyone back aboard?"))
}

pub fn type_keys(tab: BrowserTab, keys: Str) {
  for key in keys.split(' ') { tab.press(key) }
}
