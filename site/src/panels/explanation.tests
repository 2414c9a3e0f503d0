import test_tabs { BrowserTab, css, open_tab, wait }
import ../helpers {
  answer_known_group, answer_with_checks, crossing_8_top_line, give_counts,
  watch_to_the_first_check,
}

with test_tabs

// The right answer is 2 0 3, and helpers.tests lists the crossings.

test "a right answer gets no explanation" {
  tab = answer_known_group("2 0 3")
  expect tab.count(css("h3, .listed-slip, .has-listed-slip")) == 0
}

test "a missed crossing is named, and can be watched in the spotlight" {
  tab = answer_known_group("2 1 2")
  expect tab.texts(css("h3")) == ["One slip would explain it"]
  expect tab.texts(css(".listed-slip strong")) == ["Did you miss crossing 10?"]
  expect tab.texts(css(".listed-slip small"))
    == ["1 tourist from Sun to Fern, while others were moving"]
  expect tab.texts(css(".has-listed-slip .ordinal")) == ["10"]

  tab.click(css(".listed-slip"))
  wait(10s)
  expect tab.value("Time") == "27393" and tab.is_visible("Crossing 10: 1 tourist from Sun to Fern")
  expect tab.count(css(".halo")) == 1

  // The lit bridge runs from Sun's room, in the middle, down to Fern's.
  expect tab.attribute(css(".lit"), "d") == "M 64.0 234.0 L 92.0 234.0 L 198.0 318.0 L 226.0 318.0"
  expect tab.attribute(css(".lit + .chevron + .chevron"), "transform")
    == "translate(145.0 276.0) rotate(38)"

  tab.type("Time", "0")
  expect tab.count(css(".halo, .lit, .captions p")) == 0
}

test "slips that can't be told apart are all offered" {
  tab = answer_known_group("0 0 3")
  expect tab.texts(css("h3")) == ["Any one of these 4 would explain it"]
  expect tab.texts(css(".listed-slip strong")) == [
    "Did you miss crossing 1?",
    "Did you count crossing 2 backward?",
    "Did you miss crossing 8?",
    "Did you count crossing 9 backward?",
  ]

  expect tab.texts(css(".listed-slip small"))[0] == "2 tourists into Rose"
}

test "a party that was miscounted by one is named, in its crossing's turn" {
  tab = answer_known_group("3 0 2")
  expect tab.texts(css(".listed-slip strong"))
    == ["Did you count crossing 3 as 1 tourist?", "Did you count crossing 11 as 1 tourist?"]

  expect answer_known_group("3 0 3").texts(css(".listed-slip strong")) == [
    "Did you count crossing 1 as 3 tourists?",
    "Did you miss crossing 4?",
    "Did you count crossing 8 as 3 tourists?",
  ]
}

test "no crossing is blamed when it would explain only part of the error" {
  // Missing crossing 10 would explain Sun and Fern, but Rose is wrong too.
  tab = answer_known_group("3 1 2")
  expect tab.texts(css("h2, h3")) == ["0 of 3 towers right", "No single slip explains it"]
  expect tab.count(css(".listed-slip, .has-listed-slip")) == 0
}

// Whatever comes directly under the verdict's heading.
fn top_line(tab: BrowserTab) -> Text { tab.texts(css("h2 + *")).join("") }

test "the top line names each kind of slip, and the earliest of several" {
  (digits, line) = each(
    ("2 1 2", "Missing crossing 10 would explain your answer."),
    ("4 0 3", "Counting crossing 4 backward would explain your answer."),
    ("3 0 2", "Counting crossing 3 as 1 tourist would explain your answer. So would 1 other."),
    ("3 0 3", "Counting crossing 1 as 3 tourists would explain your answer. So would 2 others."),
    ("3 1 2", "No single slip explains your answer."),
  )
  expect top_line(answer_known_group(digits)) == line
}

// With checks, the true counts are 1 0 2, then 1 1 0, then 2 0 3.

test "pressing the top line plays its crossing, as pressing it in the list does" {
  tab = answer_with_checks("1 0 2", "3 1 0", "4 0 3")
  expect top_line(tab) == "Counting crossing 4 backward would explain your answer."
  expect tab.is_focused(css("h2"))
  tab.click(each(css(".top-line"), css(".listed-slip")))
  expect tab.value("Time") == "11956"
  wait(10s)
  expect tab.is_visible("Crossing 4: 1 tourist out of Rose") and tab.value("Time") == "16079"
  expect tab.count(css(".paper [aria-current=true]")) == 2
}

test "a listed slip is named and counted only if it alone gives the final answer" {
  (first, second, last, listed, line) = each(
    // Rose is put right by check 2, and then Fern goes wrong.
    ("0 0 2", "1 1 0", "2 1 2", 3, "Missing crossing 10 would explain your answer."),
    // The answer has two slips in it, and each explains only its own stretch.
    ("0 0 2", "0 1 0", "1 1 2", 3, "No single slip explains your answer."),
    // Crossing 11 would give this answer only from the wrong count at check 2.
    ("0 0 2", "0 1 0", "2 0 2", 3, "No single slip explains your answer."),
  )
  tab = answer_with_checks(first, second, last)
  expect tab.count(css(".listed-slip")) == listed and top_line(tab) == line
}

test "the top line neither names nor counts a slip that was put right, though its stretch lists it" {
  // Rose is put right by check 2, and then goes wrong in the same way.
  tab = answer_with_checks("0 0 2", "1 1 0", "1 0 3")
  expect top_line(tab) == crossing_8_top_line
  expect tab.texts(css("#stretch-1 .listed-slip strong"))
    == ["Did you count crossing 1 as 1 tourist?", "Did you miss crossing 2?"]
  expect tab.texts(css("#stretch-3 .listed-slip strong"))
    == ["Did you count crossing 8 as 1 tourist?", "Did you miss crossing 9?"]
  expect tab.count(css(".listed-slip")) == 4
  expect tab.texts(css(".has-listed-slip .ordinal")) == ["1", "2", "8", "9"]

  tab.click(css(".top-line"))
  expect tab.is_visible("Crossing 8: 2 tourists into Rose")
}

test "a slip from before the checks is named if neither was right" {
  expect top_line(answer_with_checks("0 0 2", "0 1 0", "1 0 3"))
    == "Counting crossing 1 as 1 tourist would explain your answer. So would 1 other."
}

test "if the only slips that give the answer were put right, the top line names none" {
  tab = open_tab("/?day=sunday&group=77&radio=on")
  watch_to_the_first_check(tab)
  give_counts(tab, "1 0 4 0", "3 5 0 0", "2 0 0 3")
  expect top_line(tab) == "No single slip explains your answer." and tab.count(css("h2 + p")) == 1
  expect tab.texts(css("#stretch-1 .listed-slip strong"))
    == ["Did you count crossing 2 backward?", "Did you count crossing 5 backward?"]
}

test "with no slip to name, the top line can't be pressed" {
  tab = answer_with_checks("1 0 2", "1 1 0", "1 1 1")
  expect top_line(tab) == "No single slip explains your answer."
  expect tab.count(css("h2 + p")) == 1 and tab.is_focused(css("h2"))
  tab.press("tab")
  expect tab.is_focused("Another group")
}

test "a perfect final count has no top line, even after a slip on the way" {
  tab = answer_with_checks("1 0 2", each("1 1 0", "2 0 0"), "2 0 3")
  expect tab.is_focused(css("h2", text: "All accounted for!"))
  expect top_line(tab) == "5 still indoors and 4 on the bus make 9."
}

test "a slip on the way to a perfect count is still listed, and marked on the chart" {
  tab = answer_with_checks("0 0 2", "1 1 0", "2 0 3")
  expect tab.texts(css("h2")) == ["All accounted for!"]
  expect top_line(tab) == "5 still indoors and 4 on the bus make 9."
  expect tab.texts(css("#stretch-1 .listed-slip strong"))
    == ["Did you count crossing 1 as 1 tourist?", "Did you miss crossing 2?"]
  expect tab.texts(css(".has-listed-slip .ordinal")) == ["1", "2"]
}
