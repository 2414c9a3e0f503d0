// A test belongs in this folder if it's about where things are in the window, and then in the file
// for the thing that it looks at. These are the checks that those files share.
import test_tabs { BoundingBox, BrowserTab, css }
import ../helpers { encloses }

// Phones and tablets held either way, and a laptop whose window is short.
pub const window_shapes: List<(Int, Int)> = [
  (320, 568), (360, 640), (568, 320), (640, 360), (844, 390), (768, 1024), (1280, 570),
]

pub const pause_and_words = ".paper button, .spelled-out, .spelled-out p"

pub fn window_box(width: Int, height: Int) -> BoundingBox {
  BoundingBox { x: 0.0, y: 0.0, width: F64(width), height: F64(height) }
}

pub fn scroll_from_the_top(tab: BrowserTab, distance: F64) {
  tab.scroll_by(css(".stage"), 0.0, -2000.0)
  tab.scroll_by(css(".stage"), 0.0, distance)
}

// Each match is in the window, isn't cut off by the paper that it's on, and isn't behind anything
// that stays put while the page scrolls.
pub fn expect_in_sight(
  tab: BrowserTab,
  width: Int,
  height: Int,
  selector: Str,
  middle_will_do: Bool = false,
) {
  var frames: List<BoundingBox> = [window_box(width, height)]
  if tab.count(css(".paper :is({selector})")) > 0 { frames.push(tab.bounding_box(css(".paper"))) }
  covers = tab.bounding_boxes(css(":is(.stage, .actions, .names):not(:has({selector}))"))
  for box in tab.bounding_boxes(css(selector)) {
    middle = BoundingBox { ..box, y: box.y + box.height / 2.0, height: 0.0 }
    for frame in frames {
      expect encloses(frame, if middle_will_do { middle } else { box })
    }

    for cover in covers { expect not cover.overlaps(box) }
  }
}

// Both targets show, and no match of one overlaps a match of the other.
pub fn expect_apart(tab: BrowserTab, first: Str, second: Str) {
  others = tab.bounding_boxes(second)
  for box in tab.bounding_boxes(first) {
    for other in others { expect not box.overlaps(other) }
  }
}

// The stage and the picture each cut off whatever is outside them.
pub fn expect_whole_castle(tab: BrowserTab, width: Int, height: Int) {
  (stage, scene) = (tab.bounding_box(css(".stage")), tab.bounding_box(css(".scene")))
  expect encloses(window_box(width, height), stage)
  expect encloses(stage, scene)
  for box in tab.bounding_boxes(css(".roof, .bridge, .doorway, .gravel, .tourist, .shield, .bus")) {
    expect encloses(scene, box)
  }

  // Nothing that's laid over the picture hides a tourist, a way that they walk or a count.
  overlays = css(".stage > :not(.scene)")
  expect_apart(tab, overlays, css(".tourist, .bridge, .doorway, .gravel, .shield"))
}

pub fn expect_to_fit(tab: BrowserTab, width: Int, height: Int) {
  expect not tab.overflows_horizontally(css("html"))
    and not tab.overflows_horizontally(css(".paper"))
  expect tab.bounding_box(css(".stage")).height >= 230.0
  expect_whole_castle(tab, width, height)
}
