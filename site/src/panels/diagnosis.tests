import test_tabs { css, wait }
import ../helpers { answer_known_group }

with test_tabs

// The right answer is 2 0 3, and helpers.tests lists the crossings.

test "a right answer gets no diagnosis" {
  tab = answer_known_group("2 0 3")
  expect tab.count(css("h3, .suspect, .suspected")) == 0
}

test "a missed crossing is named, and can be watched in the spotlight" {
  tab = answer_known_group("2 1 2")
  expect tab.texts(css("h3")) == ["One slip would explain it"]
  expect tab.texts(css(".suspect strong")) == ["Did you miss crossing 10?"]
  expect tab.texts(css(".suspect small"))
    == ["1 tourist from Sun to Fern, while others were moving"]
  expect tab.texts(css(".suspected .ordinal")) == ["10"]

  tab.click(css(".suspect"))
  wait(10s)
  expect tab.value("Time") == "27393" and tab.is_visible("Crossing 10: 1 tourist from Sun to Fern")
  expect tab.count(css(".halo")) == 1

  // The lit bridge runs from Sun's room, in the middle, down to Fern's.
  expect tab.attribute(css(".lit"), "d") == "M 64.0 234.0 L 92.0 234.0 L 198.0 318.0 L 226.0 318.0"
  expect tab.attribute(css(".lit + .chevron + .chevron"), "transform")
    == "translate(145.0 276.0) rotate(38)"

  tab.type("Time", "0")
  expect tab.count(css(".halo, .lit, .captions p")) == 0
}

test "slips that can't be told apart are all offered" {
  tab = answer_known_group("0 0 3")
  expect tab.texts(css("h3")) == ["Any one of these 4 would explain it"]
  expect tab.texts(css(".suspect strong")) == [
    "Did you miss crossing 1?",
    "Did you count crossing 2 backward?",
    "Did you miss crossing 8?",
    "Did you count crossing 9 backward?",
  ]

  expect tab.texts(css(".suspect small"))[0] == "2 tourists into Rose"
}

test "a party that was miscounted by one is named, in its crossing's turn" {
  tab = answer_known_group("3 0 2")
  expect tab.texts(css(".suspect strong"))
    == ["Did you count crossing 3 as 1 tourist?", "Did you count crossing 11 as 1 tourist?"]

  expect answer_known_group("3 0 3").texts(css(".suspect strong")) == [
    "Did you count crossing 1 as 3 tourists?",
    "Did you miss crossing 4?",
    "Did you count crossing 8 as 3 tourists?",
  ]
}

test "no crossing is blamed when it would explain only part of the error" {
  // Missing crossing 10 would explain Sun and Fern, but Rose is wrong too.
  tab = answer_known_group("3 1 2")
  expect tab.texts(css("h2, h3")) == ["0 of 3 towers right", "No single slip explains it"]
  expect tab.count(css(".suspect, .suspected")) == 0
}
