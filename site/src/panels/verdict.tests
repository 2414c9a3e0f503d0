import test_tabs { BrowserTab, css, open_tab, wait }
import ../helpers {
  answer_known_group, answer_with_checks, type_keys, watch_to_the_end, watch_to_the_first_check,
}
import ../tour/week { Day }

with test_tabs

// Plays as a sharp-eyed person would, from nothing but the picture. Whoever goes out of sight
// before the bus comes is in the tower that they were nearest to.
fn count_by_eye(tab: BrowserTab, day: Day) -> List<Int> {
  tab.set_frame_rate(10)
  tab.click(day.title)
  tab.click("Dash")
  tab.click("Let them in")
  var last_seen = List.filled(day.group, 0.0)
  while tab.count(css(".bus")) == 0 {
    for tourist in 0..day.group {
      if x_of(tab, css("#tourist-{tourist}")) is some(x) { last_seen[tourist] = x }
    }

    wait(200ms)
  }

  roofs = day.castle().towers.map(tower => x_of(tab, css("g.place-{tower.name}:has(> .roof)")))
  var counts = List.filled(roofs.size, 0)
  for tourist, x in last_seen {
    if tab.count(css("#tourist-{tourist}")) > 0 { continue }
    nearest = roofs.find_where(roof => roof is some(middle) and (middle - x).abs() < 100.0)
    counts[nearest else panic("a tourist vanished in the open")] += 1
  }

  wait(3s)
  counts
}

// A transform begins "translate(X Y)".
fn x_of(tab: BrowserTab, target: Str) -> F64? {
  if tab.count(target) == 0 { return none }
  transform = try tab.attribute(target, "transform")
  (try transform.strip_prefix("translate(")).cut(' ').0.to_float()
}

test "someone who counts what the picture shows is right" {
  set_time_limit(120s)
  day = each(Day.all)
  tab = open_tab("/")
  counts = count_by_eye(tab, day)
  digits = counts.map(count => "{count}")
  expect tab.count(css(".shield")) == 0 and tab.count(css(".tourist")) == 0
  type_keys(tab, digits.join(" ") + " enter enter")

  aboard = tab.count(css(".passenger"))
  expect tab.texts(css("h2")) == ["All accounted for!"]
  expect tab.texts(css(".total"))
    == ["{counts.sum()} still indoors and {aboard} on the bus make {day.group}."]
  expect tab.texts(css(".count")) == digits and tab.texts(css(".marks strong")) == digits
  expect tab.count(css(".tourist")) == counts.sum()
  expect tab.count(css(".confetti")) > 0 and tab.count(css(".said")) == 0
  stars = tab.texts(css("nav .stars"))
  for i, other in Day.all {
    expect stars[i] == if other == day { "★★★" } else { "☆☆☆" }
  }
}

test "a wrong count is marked on the clipboard and on its tower, and the next group starts afresh" {
  tab = open_tab("/")
  [rose, sun] = count_by_eye(tab, :monday) else panic("Monday has two towers")
  type_keys(tab, "{rose} {sun - 1} enter")
  expect tab.texts(css("h2")) == ["1 of 2 towers right"]
  expect tab.texts(css(".marks li")) == ["Rose {rose} right", "Sun {sun} you said {sun - 1}"]
  expect tab.texts(css(".place-sun .said")) == ["you said {sun - 1}"]
  expect tab.count(css(".said")) == 1 and tab.count(css(".confetti")) == 0

  tab.click("On to Tuesday")
  expect tab.is_visible("8 tourists, 2 towers")
  expect tab.count(css(".lifted, .shield, .bus")) == 0 and tab.count(css(".tourist")) == 8
}

test "the next go at a day isn't the visit whose answer has just been shown" {
  tab = answer_known_group("2 0 3")
  seen = tab.texts(css(".column"))
  tab.click(each("Another group", "Thursday"))
  watch_to_the_end(tab)
  type_keys(tab, "2 0 3 enter")
  expect tab.count(css(".column")) == seen.size and tab.texts(css(".column")) != seen
}

test "only a wrong answer without checks offers another group with them" {
  offer = "Another group, with radio checks"
  expect not answer_known_group("2 0 3").is_visible(offer)
  expect not answer_with_checks("1 0 2", "1 1 0", "3 0 2").is_visible(offer)

  tab = answer_known_group("3 0 2")
  tab.click(offer)
  expect tab.is_visible("Thursday · Roundabout Hall") and tab.is_checked("Radio checks")
  expect not tab.address().contains("group")
  watch_to_the_first_check(tab)
}

test "a double click doesn't carry on into the next panel" {
  set_time_limit(120s)

  // In a window this short, each panel's buttons are at the foot of the clipboard.
  tab = answer_known_group("0 0 3")
  tab.resize(1280, 570)
  under_pointer = tab.bounding_box("Another group")
  tab.double_click("Another group")
  expect tab.bounding_box("Let them in").overlaps(under_pointer)
}

test "the verdict warns of just the wins that weren't saved" {
  set_time_limit(120s)
  warning = "Your stars couldn’t be saved on this device."
  tab = open_tab("/")

  // The same stars are won twice with no room for them. Then a go is lost, and then there's room.
  for (is_full, is_won) in [(true, true), (true, true), (true, false), (false, true)] {
    tab.set_storage_full(is_full)
    digits = count_by_eye(tab, :monday).map(count => "{count}").join(" ")
    expect not tab.is_visible(warning)
    type_keys(tab, if is_won { "{digits} enter" } else { "0 0 enter" })
    expect tab.is_visible("All accounted for!") == is_won
    expect tab.is_visible(warning) == (is_full and is_won)
    expect (tab.stored(:local, "progress") is none) == is_full
  }
}
