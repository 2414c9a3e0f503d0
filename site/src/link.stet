// A link can name a day and a group, and turn the checks on, as in `?day=friday&group=7&radio=on`.
// Anything else in it is ignored.
import browser
import router
import ./tour/week { Day }

type Field = day | group | radio

const checks_on = "on"

fn Field.read(self) -> Text { router.query(@name) else "" }
fn Field.write(self, value: Str) -> Text { "{@name}={value}" }

// These three read the link that the page was opened by.
pub fn day() -> Day? { Day.from_name(Field.day.read()) }
pub fn seed() -> Int? { Field.group.read().to_int() }
pub fn has_checks() -> Bool { Field.radio.read() == checks_on }

// Takes it out of the page's address, so that a reload doesn't bring back what it named.
pub fn forget() {
  if Field.all.any(field => router.query(field.name) is not none) { router.replace("?") }
}

pub fn to_group(day: Day, seed: Int, has_checks: Bool) -> Text {
  var fields: List<Text> = [Field.day.write(day.name), Field.group.write("{seed}")]
  if has_checks { fields.push(Field.radio.write(checks_on)) }
  "{window.location.origin}{window.location.pathname}?{fields.join("&")}"
}
