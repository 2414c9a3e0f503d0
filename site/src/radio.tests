// A go with radio checks, as far as its final answer.
import test_tabs { BrowserTab, css, open_tab, role, wait }
import ./helpers {
  answer_known_group, answer_with_checks, clock, known_group, known_group_with_checks, type_keys,
  wait_for_check, watch_to_the_first_check,
}
import ./tour/pace { Pace }

with test_tabs

fn at_the_first_check() -> BrowserTab {
  tab = open_tab(known_group_with_checks)
  watch_to_the_first_check(tab)
  tab
}

fn positions(tab: BrowserTab) -> List<Text?> {
  List.filled_by(9, tourist => {
    figure = css("#tourist-{tourist}")
    if tab.count(figure) == 0 { none } else { tab.attribute(figure, "transform") }
  })
}

test "the switch decides whether a go has checks, and is kept for the next" {
  is_on = each(true, false)
  tab = open_tab(if is_on { known_group } else { known_group_with_checks })
  tab.click("Radio checks")
  tab.set_frame_rate(5)
  tab.click("Let them in")
  expect not tab.is_visible("Radio checks")
  wait(40s)
  expect tab.texts(css("h2"))
    == [if is_on { "Radio check 1 of 2" } else { "Is everyone back aboard?" }]

  tab.click("Monday")
  expect tab.is_checked("Radio checks") == is_on
}

test "without checks, crossing 4 still starts at 8.525 s" {
  tab = answer_known_group("2 0 3")
  tab.type("Time", "8524")
  expect tab.texts(css(".under-way .ordinal")) == ["3"]
  tab.type("Time", "8525")
  expect tab.texts(css(".under-way .ordinal")) == ["3", "4"]
}

test "at a check, everyone has arrived, the roofs are down and there's no bus" {
  tab = at_the_first_check()

  // Only the six on the lawn are drawn, so crossing 3's pair is in and crossing 4 hasn't begun.
  expect tab.count(css(".tourist")) == 6 and tab.count(css(".lifted, .shield, .bus, .chart")) == 0
  type_keys(tab, "1 0 2")
  expect tab.texts(css(".reading")) == ["3 indoors + 6 on the lawn = 9"]
  tab.click("Radio it in")
  expect clock(tab) == 11356
  wait_for_check(tab, 2)
  expect tab.count(css(".tourist")) == 7 and tab.count(css(".lifted, .shield, .bus, .chart")) == 0
}

test "only a count that's taken resumes the visit" {
  tab = at_the_first_check()
  before = positions(tab)
  type_keys(tab, "4 4")
  tab.press_in("Radio it in", "enter")
  expect tab.texts(css(".reading")) == ["Pick or type a number for every tower."]
  type_keys(tab, "4 enter")
  expect tab.texts(css(".reading")) == ["That’s 12 indoors, but the group is only 9."]
  type_keys(tab, "p j k ?")
  tab.click("Got it")
  wait(1m)
  expect tab.is_visible("Radio check 1 of 2") and positions(tab) == before

  type_keys(tab, "backspace 1 enter")
  wait(2s)
  expect tab.is_visible("Keep counting…") and positions(tab) != before
}

test "at every pace, nobody moves for half a second after a check" {
  tab = open_tab(known_group_with_checks)
  tab.click(each(Pace.all).title)
  watch_to_the_first_check(tab)
  for check in 1..=2 {
    wait_for_check(tab, check)
    before = positions(tab)
    tab.set_frame_rate(60)
    type_keys(tab, "0 0 0 enter")
    wait(500ms)
    expect positions(tab) == before and tab.count(css(".spelled-out p")) == 0
    wait(600ms)
    expect positions(tab) != before and tab.count(css(".spelled-out p")) == 1
    tab.set_frame_rate(5)
  }
}

// All that shows from the first check to the final sheet, a second at a time.
fn screens_after(first: Str, second: Str) -> List<Text> {
  tab = at_the_first_check()
  var screens = List<Text>()
  for count in [first, second] {
    type_keys(tab, "{count} enter")
    while tab.count(css("#question")) == 0 {
      screens.push(tab.screen())
      wait(1s)
    }

    expect tab.count(css("input:checked")) == 0
    screens.push(tab.screen())
  }

  expect tab.is_visible("Is everyone back aboard?")
  tab.close()
  screens
}

test "each sheet is blank, and the page is the same whatever was said at the checks" {
  expect screens_after("1 0 2", "1 1 0") == screens_after("0 5 1", "2 0 3")
}

test "marks and stars go by the final count alone" {
  tab = answer_with_checks("0 0 0", "2 0 3", "2 0 2")
  expect tab.is_visible("2 of 3 towers right") and tab.stored(:local, "progress") is none

  winner = answer_with_checks("0 0 0", "9 0 0", "2 0 3")
  expect winner.is_visible("All accounted for!")
  expect winner.texts(css("nav [aria-current=true] .stars")) == ["★☆☆"]
}

test "a go that's left at a check leaves nothing behind for the next" {
  tab = at_the_first_check()
  type_keys(tab, "1 0 2 enter")
  wait_for_check(tab, 2)
  type_keys(tab, "1 1")
  tab.click("Monday")
  watch_to_the_first_check(tab)
  expect tab.count(css("input:checked")) == 0
}

test "a check, and the verdict after it, survive someone pressing things at random" {
  set_time_limit(120s)
  tab = if each(true, false) {
    at_the_first_check()
  } else {
    answer_with_checks("0 0 2", "0 1 0", "2 0 2")
  }

  tab.run_random_steps(40)
}

test "the help explains the checks" {
  tab = open_tab("/")
  tab.click("How to play")
  expect tab.has_text(role(:dialog), "the driver asks for your counts so far")
}
