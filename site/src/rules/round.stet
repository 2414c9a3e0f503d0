// One go at a visit: watch it, answer once, and only then look under the roofs.
import ./answer { Answer }
import ./crossing { Time }

// However long a frame takes, the clock goes on by no more than this, so a browser that stalls
// can't carry a tourist over a bridge between two frames.
pub const longest_step = 200

pub type Phase = briefing | watching | asking | reviewing(Answer)

pub type Round {
  pub readonly length: Time,
  pub readonly phase: Phase,
  pub readonly time: Time,
  // Where the clock will stop. It's none while it's stopped.
  pub readonly runs_until: Time?,
}
  claim @time <= @length
  claim if @runs_until is some(stop) { @time <= stop <= @length }
  // The count begins at the beginning, and the question comes only after the end.
  claim if @phase == :briefing { @time == 0 and @runs_until is none }
  claim if @phase == :watching { @runs_until is none or @runs_until == @length }
  claim if @phase == :asking { @time == @length and @runs_until is none }

pub fn Round.new(length: Time) -> Round {
  claim result.length == length and result.phase == :briefing

  Round { length, phase: :briefing, time: 0, runs_until: none }
}

pub fn Round.is_running(self) -> Bool { @runs_until is not none }

pub fn Round.are_roofs_lifted(self) -> Bool {
  // Nobody looks under the roofs before they've answered.
  claim result == (@phase is not :briefing | :watching | :asking)

  @phase is :reviewing(_)
}

// Starts or resumes the visit. A replay that's at its end starts over.
pub fn Round.play(edit self) {
  claim if not old @are_roofs_lifted() { @time == old @time and not @are_roofs_lifted() }
  claim if old @are_roofs_lifted() { @phase == old @phase }
  claim @length == old @length
  claim if old @phase == :asking { identical(self, old self) } else { @runs_until == @length }

  match @phase {
    :asking => return
    :briefing | :watching => @phase = :watching
    :reviewing(_) => if @time == @length { @time = 0 }
  }

  @runs_until = @length
}

pub fn Round.pause(edit self) {
  claim @time == old @time and @phase == old @phase and @length == old @length
  claim not @is_running()

  @runs_until = none
}

pub fn Round.advance(edit self, elapsed: Int) {
  claim old @time <= @time <= old @time + 200
  claim @are_roofs_lifted() == old @are_roofs_lifted()
  claim old @phase == :watching or @phase == old @phase

  // A running clock keeps time, even on a slow device, and runs until its stop. A stopped one stays
  // put, and the end of the visit brings the question.
  claim match old @runs_until {
    some(stop) => @time == min(old @time + min(max(elapsed, 0), 200), stop)
      and @runs_until == if @time < stop { some(stop) } else { none }
    none => identical(self, old self)
  }

  claim if old @phase == :watching and old @is_running() {
    @phase == if @time == @length { :asking } else { :watching }
  }

  claim @length == old @length

  stop = @runs_until else return
  @time = min(@time + elapsed.clamp(0, longest_step), stop)
  if @time == stop {
    @runs_until = none
    if @phase == :watching { @phase = :asking }
  }
}

// Returns false unless the question is waiting for an answer.
pub fn Round.submit(edit self, answer: Answer) -> Bool {
  claim result == (old @phase == :asking)
  claim if result { @phase == :reviewing(answer) } else { identical(self, old self) }
  claim @time == old @time and @length == old @length and @runs_until == old @runs_until

  if @phase != :asking { return false }
  @phase = :reviewing(answer)
  true
}

// Winds a replay to `from`, and plays it as far as `until` if that's later.
pub fn Round.replay(edit self, from: Int, until: Int) {
  claim @phase == old @phase and @length == old @length
  claim if not @are_roofs_lifted() { identical(self, old self) }
  claim if @are_roofs_lifted() and 0 <= from <= until <= @length {
    @time == from and @runs_until == if from < until { some(until) } else { none }
  }

  if not @are_roofs_lifted() { return }
  (start, stop) = (from.clamp(0, @length), until.clamp(0, @length))
  @time = start
  @runs_until = if stop > start { stop } else { none }
}
