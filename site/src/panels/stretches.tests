import test_tabs { BrowserTab, css, wait }
import ../helpers {
  answer_known_group, answer_with_checks, crossing_8_top_line, give_counts, open_at,
  slip_after_the_checks, watch_to_the_first_check,
}

with test_tabs

// The true counts are 1 0 2, then 1 1 0, then 2 0 3, and helpers.tests lists the crossings.

// For each stretch, the slips that it offers, or else what it says in their place.
fn findings(tab: BrowserTab) -> List<Text> {
  [1, 2, 3].map(number => {
    slips = tab.texts(css("#stretch-{number} .listed-slip strong"))
    headline = tab.texts(css("#stretch-{number} .finding strong"))
    (if slips.is_empty() { headline } else { slips }).join(" ")
  })
}

fn row(tab: BrowserTab, kind: Str) -> List<Text> {
  [1, 2, 3].map(number => tab.texts(css("#stretch-{number} .{kind} td")).join(" "))
}

fn stars(tab: BrowserTab) -> Text { tab.texts(css("nav [aria-current=true] .stars")).join("") }

test "three true counts make three right stretches, and earn the stars" {
  tab = answer_with_checks("1 0 2", "1 1 0", "2 0 3")
  expect findings(tab) == ["Right.", "Right.", "Right."] and stars(tab) == "★☆☆"
  expect tab.texts(css("h3"))
    == ["Stretch 1 crossings 1 to 3", "Stretch 2 crossings 4 to 7", "Stretch 3 crossings 8 to 11"]

  expect tab.count(css(".mistaken, .has-listed-slip")) == 0
}

test "slips that the checks have ruled out are left out of the stretches, the top line and the chart" {
  // Without checks, crossings 1 and 2 would explain this answer too.
  tab = slip_after_the_checks()
  expect tab.texts(css("h2 + *")) == [crossing_8_top_line]
  expect findings(tab)
    == ["Right.", "Right.", "Did you count crossing 8 as 1 tourist? Did you miss crossing 9?"]
  expect tab.texts(css("#stretch-3 .finding")) == [
    "Any one of these 2 would explain this stretch. Counting on from your count at check 2, with that slip alone, gives what you said.",
  ]

  expect tab.count(css(".listed-slip")) == 2
    and tab.texts(css(".has-listed-slip .ordinal")) == ["8", "9"]
}

test "two slips in one go are both found, and the stretch between them is carried" {
  tab = answer_with_checks("0 0 2", "0 1 0", "2 0 2")
  expect findings(tab) == [
    "Did you count crossing 1 as 1 tourist? Did you miss crossing 2?",
    "Carried.",
    "Did you count crossing 11 as 1 tourist?",
  ]

  expect stars(tab) == "☆☆☆"
  expect row(tab, "given") == ["0 0 2", "0 1 0", "2 0 2"]
  expect row(tab, "really") == ["1 0 2", "1 1 0", "2 0 3"]
  expect tab.texts(css(".paper .mistaken")) == ["0", "0", "2"]
  expect tab.texts(css(".chart .mistaken")) == ["0", "0"]
}

test "each stretch says where it closed, and which count it was reckoned from" {
  tab = answer_with_checks("0 0 2", "0 1 0", "1 0 3")
  expect tab.texts(css("thead th:first-child")) == ["Check 1", "Check 2", "At the bus"]
  expect tab.texts(css(".finding")) == [
    "Any one of these 2 would explain this stretch. Counting on from empty towers, with that slip alone, gives what you said.",
    "Carried. Counting this stretch correctly from your count at check 1 gives what you said, so there’s no new slip.",
    "Carried. Counting this stretch correctly from your count at check 2 gives what you said, so there’s no new slip.",
  ]
}

test "a slip in the middle stretch is carried to the end, and plays when it's pressed" {
  tab = answer_with_checks("1 0 2", "3 1 0", "4 0 3")
  expect findings(tab) == ["Right.", "Did you count crossing 4 backward?", "Carried."]
  tab.click(css(".listed-slip"))
  wait(10s)
  expect tab.is_visible("Crossing 4: 1 tourist out of Rose") and tab.value("Time") == "16079"
}

test "a true count is right whatever came before" {
  tab = answer_with_checks("1 0 2", "2 0 0", "2 0 3")
  expect findings(tab) == ["Right.", "Did you miss crossing 6?", "Right."] and stars(tab) == "★☆☆"
}

test "a stretch that no single slip explains says so" {
  expect findings(answer_with_checks("2 0 2", "2 1 0", "1 1 1")) == [
    "Did you count crossing 1 as 3 tourists?",
    "Carried.",
    "No single slip explains this stretch.",
  ]
}

test "a go without checks has no stretches" {
  expect answer_known_group("1 0 3").count(css("#stretch-1")) == 0
}

test "Sunday can be won at Dash with checks, on a phone on its side" {
  set_time_limit(120s)
  tab = open_at(640, 360, "/?day=sunday&group=77&radio=on")
  tab.click("Dash")
  watch_to_the_first_check(tab)
  give_counts(tab, "1 0 4 2", "3 5 0 0", "2 0 0 5")
  expect findings(tab) == ["Right.", "Right.", "Right."] and stars(tab) == "★★★"
  expect tab.texts(css("h3 small"))
    == ["crossings 1 to 6", "crossings 7 to 12", "crossings 13 to 18"]
  expect not tab.overflows_horizontally(css(".paper"))
}
