import test_tabs { BrowserTab, css, open_tab }
import ../helpers { known_group, type_keys, watch_to_the_end }

with test_tabs

// Wednesday has eight tourists and three towers.
fn at_the_question() -> BrowserTab {
  tab = open_tab("/")
  tab.click("Wednesday")
  watch_to_the_end(tab)
  tab
}

fn reading(tab: BrowserTab) -> Text { tab.texts(css(".reading")).join("") }

test "the roofs stay on until every tower has a number" {
  tab = at_the_question()
  tab.click("2 in Rose")
  tab.click("3 in Fern")
  tab.press_in("Lift the roofs", "enter")
  expect reading(tab) == "Pick or type a number for every tower."
  expect tab.count(css(".lifted")) == 0

  tab.click("0 in Sun")
  expect reading(tab) == "5 indoors + 3 on the bus = 8"
  tab.click("Lift the roofs")
  expect tab.count(css(".lifted")) == 3
}

test "an answer with more tourists than the group is refused until it's mended" {
  tab = at_the_question()
  type_keys(tab, "4 3 2")
  tab.press_in("Lift the roofs", "enter")
  expect reading(tab) == "That’s 9 indoors, but the group is only 8."
  expect tab.count(css(".lifted")) == 0

  tab.click("3 in Rose")
  expect reading(tab) == "8 indoors + 0 on the bus = 8"
}

test "digits fill the towers in order, Backspace goes back, and Enter lifts the roofs" {
  tab = at_the_question()
  type_keys(tab, "backspace 1 x 5 backspace")
  expect tab.is_checked("1 in Rose") and not tab.is_checked("5 in Sun")
  type_keys(tab, "2 0 7")
  expect tab.is_checked("2 in Sun") and tab.is_checked("0 in Fern")
  tab.press("enter")
  expect tab.count(css(".lifted")) == 3
}

test "the marker is beside the tower that the next digit goes to" {
  tab = open_tab(known_group)
  watch_to_the_end(tab)
  marked = css(".next legend")
  expect tab.texts(marked) == ["Rose"]
  for (key, tower) in [("2", "Sun"), ("0", "Fern"), ("backspace", "Sun")] {
    tab.press(key)
    expect tab.texts(marked) == [tower]
  }

  type_keys(tab, "0 3")
  expect tab.count(marked) == 0
}

test "a digit goes to the tower that has the focus" {
  tab = at_the_question()
  tab.press_in("0 in Fern", "4")
  expect tab.is_checked("4 in Fern") and not tab.is_checked("4 in Rose")
}

test "digits that are typed early, or for another group, aren't kept" {
  tab = at_the_question()
  type_keys(tab, "1 2")
  tab.click("Wednesday")
  type_keys(tab, "3")
  watch_to_the_end(tab)
  expect tab.count(css("input:checked")) == 0
}

test "Backspace in Sun's row leaves Rose's count alone" {
  tab = at_the_question()
  type_keys(tab, "2 1 3")
  tab.press_in("1 in Sun", "backspace")
  expect tab.is_checked("2 in Rose") and not tab.is_checked("1 in Sun")
}

type Approach = tabbed_to | clicked | arrowed

// The count that's picked in each row, with a dash for a blank.
fn sheet(tab: BrowserTab) -> List<Text> {
  ["rose", "sun", "fern"].map(tower => {
    picked = tab.texts(css("fieldset.place-{tower} .choice:has(:checked)"))
    if picked is [count] { count } else { "-" }
  })
}

test "however a row got the focus, Backspace rubs out just that row, and a digit refills it" {
  (approach, (row, tower)) = (each(Approach.all), each((0, "Rose"), (1, "Sun"), (2, "Fern")))
  tab = at_the_question()
  type_keys(tab, "1 1 1")
  match approach {
    :tabbed_to => tab.focus("1 in {tower}")
    :clicked => tab.click("2 in {tower}")
    :arrowed => tab.press_in("1 in {tower}", "right")
  }

  var expected: List<Text> = ["1", "1", "1"]
  for (key, count) in [("backspace", "-"), ("backspace", "-"), ("5", "5")] {
    tab.press(key)
    expected[row] = count
    expect sheet(tab) == expected
  }
}

test "after tabbing on past the last row, Backspace goes back to that row" {
  tab = at_the_question()
  type_keys(tab, "1 2 3 shift+tab tab backspace")
  expect sheet(tab) == ["1", "2", "-"]
}

test "every count from none to nine can be picked, and typed" {
  tab = at_the_question()
  for count in 0..=9 {
    tab.click("{count} in Rose")
    tab.press("{9 - count}")
    expect sheet(tab) == ["{count}", "{9 - count}", "-"]
  }
}
