// The game's state, and all that changes it.
import storage
import ./link
import ./rules/answer { Digit }
import ./rules/round { Round }
import ./rules/schedule { Schedule }
import ./rules/sheet { Sheet }
import ./rules/slips { Explanation, explain_counts }
import ./scene/timing
import ./tour/pace { Pace }
import ./tour/planner
import ./tour/progress { Progress }
import ./tour/week { Day }

const seed_count = 1_000_000

// A crossing is shown from this many milliseconds before it starts.
const lead_in = 400

// The verdict says if a save has failed. Stet's own notice would stay, and cover the next go.
live saved = storage.slot("progress", Progress(), shows_notice: false)
pub live earned = @saved.value
pub live has_save_failed = @saved.has_failed

pub var day = link.day() else @earned.first_unwon() else Day.sunday
pub var seed = link.seed() else Random.below(seed_count)
pub var pace = Pace.stroll
pub var is_spelling_out = false
pub var has_checks = link.has_checks()
live planned = planner.plan(@day, @seed)

pub live schedule = if @has_checks {
  Schedule.with_checks(@planned)
} else {
  Schedule.without_checks(@planned)
}

pub live visit = @schedule.visit
pub var round = new_round()
pub var sheet = blank_sheet()
pub live reading = @sheet.read(@visit.group)

// There are none until the final answer is in. They're a value of their own so that the explanation
// isn't worked out again on each frame of the replay.
live counts_given = @round.counts_given()

pub live explanation = if @counts_given.is_empty() {
  Explanation {}
} else {
  explain_counts(@schedule, @counts_given)
}

// The crossing that was last asked for. It's in the spotlight while the replay is at it.
var last_shown: Int? = none
pub live spotlit = if @last_shown is some(index) and is_at(index) { some(index) } else { none }

fn new_round() -> Round {
  Round(timing.whole_visit(@visit), check_times: @schedule.checks.map(check => check.time))
}

fn blank_sheet() -> Sheet { Sheet(@visit.castle.towers.size) }

fn is_at(index: Int) -> Bool {
  crossing = @visit.crossings[index]
  crossing.starts - lead_in <= @round.time <= crossing.ends
}

// Gives up whatever is going on, and brings a new group to this day's castle.
pub fn go_to(chosen: Day) {
  link.forget()
  @last_shown = none
  @day = chosen
  @seed = Random.below(seed_count)
  @round = new_round()
  @sheet = blank_sheet()
}

// The pace is fixed once the tourists have set off, since the stars depend on it.
pub fn set_pace(chosen: Pace) {
  if @round.phase == :briefing { @pace = chosen }
}

// So are the checks, since they change when the parties set off.
pub fn set_checks(is_on: Bool) {
  if @round.phase != :briefing { return }
  @has_checks = is_on
  @round = new_round()
}

pub fn go_again_with_checks() {
  go_to(@day)
  set_checks(true)
}

pub fn set_spelling_out(is_on: Bool) { @is_spelling_out = is_on }

pub fn pause() { @round.pause() }

pub fn play_or_pause() {
  if @round.is_running() { @round.pause() } else { @round.play() }
}

pub fn point_at(row: Int) { @sheet.point_at(row) }
pub fn leave(row: Int) { @sheet.leave(row) }
pub fn write(count: Digit) { @sheet.write(count) }
pub fn erase(row: Int) { @sheet.erase(row) }

pub fn choose(row: Int, count: Digit) {
  point_at(row)
  write(count)
}

pub fn submit() {
  :ready(said) = @reading else return
  if @round.report(said) {
    @sheet = blank_sheet()
  } else if @round.submit(said) and said.is_right(@visit) {
    (today, stars) = (@day, @pace.stars)
    @saved.change(it => it.record(today, stars))
  }
}

pub fn wind_to(time: Int) { @round.replay(time, time) }

// Replays one crossing, and stops at its end.
pub fn show(index: Int) {
  if not @round.are_roofs_lifted() { return }
  crossing = @visit.crossings.get(index) else return
  @last_shown = index
  @round.replay(crossing.starts - lead_in, crossing.ends)
}

pub fn show_next() {
  show(if @spotlit is some(index) { index + 1 } else { started_count() })
}

pub fn show_previous() { show((@spotlit else started_count()) - 1) }

fn started_count() -> Int {
  @visit.crossings.count(crossing => crossing.starts <= @round.time)
}

task run_clock {
  run while @round.is_running()

  var last_frame = await Window.next_frame()
  loop {
    now = await Window.next_frame()
    speed = if @round.phase == :watching { @pace.speed } else { 1.0 }
    @round.advance((now * speed).to_int_clamped() - (last_frame * speed).to_int_clamped())
    last_frame = now
  }
}
