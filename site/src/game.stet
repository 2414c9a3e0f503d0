// The game's state, and all that changes it.
import ./rules/round { Round }
import ./scene/timing
import ./tour/pace { Pace }
import ./tour/planner
import ./tour/week { Day }

const seed_count = 1_000_000

pub var day = Day.monday
pub var seed = Random.below(seed_count)
pub var pace = Pace.stroll
pub live outing = planner.plan(@day, @seed)
pub var round = Round(timing.whole_visit(@outing))

// Gives up whatever is going on, and brings a new group to this day's castle.
pub fn go_to(chosen: Day) {
  @day = chosen
  @seed = Random.below(seed_count)
  @round = Round(timing.whole_visit(@outing))
}

// The pace is fixed once the tourists have set off, since the stars depend on it.
pub fn set_pace(chosen: Pace) {
  if @round.phase == :briefing { @pace = chosen }
}

pub fn play_or_pause() {
  if @round.is_running() { @round.pause() } else { @round.play() }
}

task run_clock {
  run while @round.is_running()

  var last_frame = await Window.next_frame()
  loop {
    now = await Window.next_frame()
    speed = if @round.phase == :watching { @pace.speed } else { 1.0 }
    @round.advance((now * speed).to_int_clamped() - (last_frame * speed).to_int_clamped())
    last_frame = now
  }
}
