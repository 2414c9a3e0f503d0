// The game's state, and all that changes it.
import router
import ./rules/answer { Digit }
import ./rules/round { Round }
import ./rules/sheet { Sheet }
import ./scene/timing
import ./tour/pace { Pace }
import ./tour/planner
import ./tour/week { Day }

const seed_count = 1_000_000

// A link can name a day and a group, and anything else in it is ignored.
pub var day = Day.from_name(router.query("day") else "") else Day.monday
pub var seed = (router.query("group") else "").to_int() else Random.below(seed_count)
pub var pace = Pace.stroll
pub live outing = planner.plan(@day, @seed)
pub var round = Round(timing.whole_visit(@outing))
pub var sheet = Sheet(@outing.castle.towers.size)
pub live reading = @sheet.read(@outing.group)

// Gives up whatever is going on, and brings a new group to this day's castle.
pub fn go_to(chosen: Day) {
  // A reload would otherwise bring back the link's group.
  if router.query("group") is not none { router.replace("?") }
  @day = chosen
  @seed = Random.below(seed_count)
  @round = Round(timing.whole_visit(@outing))
  @sheet = Sheet(@outing.castle.towers.size)
}

// The pace is fixed once the tourists have set off, since the stars depend on it.
pub fn set_pace(chosen: Pace) {
  if @round.phase == :briefing { @pace = chosen }
}

pub fn play_or_pause() {
  if @round.is_running() { @round.pause() } else { @round.play() }
}

pub fn point_at(row: Int) { @sheet.point_at(row) }
pub fn write(count: Digit) { @sheet.write(count) }
pub fn erase() { @sheet.erase() }

pub fn choose(row: Int, count: Digit) {
  point_at(row)
  write(count)
}

pub fn submit() {
  :ready(answer) = @reading else return
  _ = @round.submit(answer)
}

task run_clock {
  run while @round.is_running()

  var last_frame = await Window.next_frame()
  loop {
    now = await Window.next_frame()
    speed = if @round.phase == :watching { @pace.speed } else { 1.0 }
    @round.advance((now * speed).to_int_clamped() - (last_frame * speed).to_int_clamped())
    last_frame = now
  }
}
