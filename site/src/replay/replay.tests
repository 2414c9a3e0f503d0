import test_tabs { BrowserTab, css, open_tab, wait }
import ../helpers {
  answer_known_group, answer_with_checks, known_group, type_keys, watch_to_the_end,
}
import ../tour/planner

with test_tabs

// The shields on the towers, and then the line that adds everyone up.
fn counts(tab: BrowserTab) -> Text {
  "{tab.texts(css(".scene .count")).join(" ")}: {tab.texts(css(".census")).join("")}"
}

fn current(tab: BrowserTab) -> List<Text> { tab.texts(css(".column[aria-current=true] .ordinal")) }

test "the chart has every crossing, with the counts that it leaves" {
  tab = answer_known_group("2 0 3")
  expect tab.texts(css(".names span")) == ["Crossing", "Lawn", "Rose", "Sun", "Fern"]
  expect tab.texts(css(".column .place-lawn")).join(" ") == "7 6 6 7 7 7 7 5 4 4 4"
  expect tab.texts(css(".column .place-rose")).join(" ") == "2 3 1 0 1 0 1 3 4 4 2"
  expect tab.texts(css(".column .place-sun")).join(" ") == "0 0 0 0 0 1 1 1 1 0 0"
  expect tab.texts(css(".column .place-fern")).join(" ") == "0 0 2 2 1 1 0 0 0 1 3"
  expect tab.texts(css("#crossing-3 .changed")) == ["1", "2"]
  expect tab.name_of(css("#crossing-4"))
    == "Crossing 4: 1 tourist out of Rose, leaving Lawn 7, Rose 0, Sun 0, Fern 2"

  // The middles of the lanes are at 11, 33, 55 and 77, and an arrow's shaft stops 7 short.
  expect tab.attribute(css("#crossing-3 .shaft"), "d") == "M 8 33 V 70"
  expect tab.attribute(css("#crossing-4 .shaft"), "d") == "M 8 33 V 18"
}

test "the chart shows where each check fell and what was said, with wrong numbers marked" {
  tab = answer_with_checks("1 0 2", "3 1 0", "4 0 3")
  expect tab.texts(css(".chart > :not(.names) .ordinal")).join(", ")
    == "1, 2, 3, Check 1, 4, 5, 6, 7, Check 2, 8, 9, 10, 11"
  expect tab.texts(css("#check-1 .given")) == ["1", "0", "2"]
  expect tab.texts(css("#check-2 .given")) == ["3", "1", "0"]
  expect tab.texts(css("#check-2 .place-rose .mistaken")) == ["3"]
  expect tab.count(css(".chart .mistaken")) == 1
  expect tab.name_of(css("#check-2")) == "Check 2: you said Rose 3 (wrong), Sun 1, Fern 0"

  tab.click("Another group")
  expect tab.count(css(".check")) == 0 and answer_known_group("4 0 3").count(css(".check")) == 0
}

test "the replay has the visit as it was watched, and doesn't stop at the checks" {
  tab = answer_with_checks("1 0 2", "1 1 0", "2 0 3")
  end = tab.value("Time")
  tab.type("Time", "12355")
  expect counts(tab) == "1 0 2: 3 indoors + 6 outdoors = 9" and tab.is_visible("Nobody is crossing")
  tab.type("Time", "12356")
  expect tab.texts(css(".under-way .ordinal")) == ["4"]

  tab.type("Time", "0")
  tab.click("Play")
  wait(44s)
  expect tab.value("Time") == end and tab.is_visible("All accounted for!")
}

test "winding the replay shows the counts at that time, with walkers outdoors" {
  tab = answer_known_group("1 1 3")
  expect counts(tab) == "2 0 3: 5 indoors + 4 outdoors = 9"
  expect tab.count(css(".said")) == 2

  tab.type("Time", "0")
  expect counts(tab) == "0 0 0: 0 indoors + 9 outdoors = 9"
  tab.type("Time", "18000")
  expect counts(tab) == "0 0 0: 0 indoors + 9 outdoors = 9"
  expect tab.texts(css(".under-way .ordinal")) == ["6", "7"]
  expect tab.is_visible("Outdoors includes 2 crossing")
  tab.type("Time", "23500")
  expect counts(tab) == "3 1 0: 4 indoors + 5 outdoors = 9"
  expect tab.count(css(".tourist")) == 9 and tab.count(css(".said")) == 0
}

test "on four towers, the page's counts change just as each party sets off and arrives" {
  crossings = planner.plan(:sunday, 2).crossings
  tab = open_tab("/?day=sunday&group=2")
  watch_to_the_end(tab)
  type_keys(tab, "0 0 0 0 enter")
  for time in crossings.flat_map(next => [next.starts - 1, next.starts, next.ends - 1, next.ends]) {
    // The lawn comes first, and then the towers.
    var heads = [12, 0, 0, 0, 0]
    for next in crossings {
      if next.starts <= time { heads[Int(next.from)] -= next.party.size }
      if next.ends <= time { heads[Int(next.to)] += next.party.size }
    }

    tab.type("Time", "{time}")
    (shields, indoors) = (heads[1..].map(count => "{count}").join(" "), heads[1..].sum())
    expect counts(tab) == "{shields}: {indoors} indoors + {12 - indoors} outdoors = 12"
  }
}

test "the replay plays from the start, pauses, and ends where it began" {
  tab = answer_known_group("2 0 3")
  tab.click("Replay")
  wait(5500ms)
  tab.click("Pause")
  wait(5s)
  expect counts(tab) == "2 0 0: 2 indoors + 7 outdoors = 9"
  tab.click("Play")
  wait(31s)
  expect counts(tab) == "2 0 3: 5 indoors + 4 outdoors = 9"
  expect tab.is_enabled("Replay") and tab.is_visible("All accounted for!")
}

test "a crossing can be played by itself, and its neighbors stepped to" {
  tab = answer_known_group("2 0 3")
  tab.click(css("#crossing-5"))
  wait(10s)
  expect tab.value("Time") == "16357" and current(tab) == ["5"]
  tab.click("Next crossing")
  tab.click("Next crossing")
  expect current(tab) == ["7"]
  tab.click("Previous crossing")
  expect current(tab) == ["6"]

  tab.type("Time", "0")
  tab.click("Previous crossing")
  expect current(tab) == []
  tab.click("Next crossing")
  expect current(tab) == ["1"]
}

test "the spotlight is on the crossing's own party, and nobody else" {
  tab = answer_known_group("2 0 3")
  for index, next in planner.plan(:thursday, 1).crossings {
    tab.click(css("#crossing-{index + 1}"))
    expect tab.count(css(".halo")) == next.party.size
    for tourist in next.party { expect tab.count(css("#tourist-{tourist} .halo")) == 1 }
  }
}

test "leaving in the middle of a replay, for a day with fewer crossings, stops it" {
  tab = answer_known_group("2 0 3")
  tab.click(css("#crossing-11"))
  tab.click("Monday")
  wait(5s)
  expect tab.is_enabled("Let them in") and tab.count(css(".tourist")) == 7
  expect tab.count(css(".chart")) == 0
}

test "a replay is at a stroll, whatever the pace was" {
  tab = open_tab(known_group)
  tab.click("Dash")
  watch_to_the_end(tab)
  type_keys(tab, "2 0 3 enter")
  tab.set_frame_rate(30)
  tab.click("Replay")
  wait(3s)
  expect tab.texts(css(".under-way .ordinal")) == ["1"]
}

test "holding an arrow key on the slider for a second winds through a whole crossing" {
  tab = answer_known_group("2 0 3")
  tab.type("Time", "0")
  for _ in 0..25 { tab.press_in("Time", "right") }
  expect counts(tab) == "2 0 0: 2 indoors + 7 outdoors = 9"
}

fn slider(tab: BrowserTab) -> Int { tab.value("Time").to_int() else panic("that's not a time") }

// A step has to be long enough to see, and too short to skip the briefest look at a walker.
test "each arrow key winds the replay a little in its own direction, as far as its ends" {
  tab = answer_known_group("2 0 3")
  length = slider(tab)
  for (key, direction) in [("right", 1), ("up", 1), ("left", -1), ("down", -1)] {
    tab.type("Time", "9000")
    tab.press_in("Time", key)
    expect 100 <= (slider(tab) - 9000) * direction <= 250

    end = if direction > 0 { length } else { 0 }
    tab.type("Time", "{end - direction * 10}")
    tab.press_in("Time", key)
    expect slider(tab) == end
  }
}
