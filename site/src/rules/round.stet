// One go at a visit: watch it, give a count at each radio check, answer once, and only then look
// under the roofs.
import ./answer { Answer }
import ./crossing { Time }

// However long a frame takes, the clock goes on by no more than this, so a browser that stalls
// can't carry a tourist over a bridge between two frames.
pub const longest_step = 200

pub type Phase = briefing | watching | checking | asking | reviewing(Answer)

pub type Round {
  pub readonly length: Time,
  // When the driver radios in.
  pub readonly check_times: List<Time>,
  pub readonly phase: Phase,
  pub readonly time: Time,
  // Where the clock will stop. It's none while it's stopped.
  pub readonly runs_until: Time?,
  // What was said at the checks so far. It's private, so that no view can show it early.
  reports: List<Answer>,
}
  claim @time <= @length
    and are_in_order(@check_times, @length)
    and @reports.size <= @check_times.size
  claim if @runs_until is some(stop) { @time <= stop <= @length }
  // The count begins at the beginning, and the question comes only after the end.
  claim if @phase == :briefing { @time == 0 and @runs_until is none and @reports.is_empty() }
  claim if @phase == :watching { @runs_until is none or @runs_until == @next_stop() }
  claim if @phase == :asking { @time == @length and @runs_until is none }
  // The clock never passes a check that hasn't had its count, and waits at just that time.
  claim every due in @check_times[@reports.size..] { @phase is :reviewing(_) or @time <= due }
  claim if @phase == :checking {
    @check_times.get(@reports.size) == @time and @runs_until is none
  }
  claim if @phase is :asking | :reviewing(_) { @reports.size == @check_times.size }

fn are_in_order(check_times: [Time], length: Time) -> Bool {
  check_times.all(due => due < length) and check_times.is_sorted()
}

pub fn Round.new(length: Time, take check_times: List<Time> = []) -> Round {
  require are_in_order(check_times, length)
  claim result.length == length and result.check_times == check_times and result.phase == :briefing

  Round { length, check_times, phase: :briefing, time: 0, runs_until: none, reports: [] }
}

pub fn Round.checks_done(self) -> Int { @reports.size }

// The next check that's waiting for its count, or else the end.
fn Round.next_stop(self) -> Time { @check_times.get(@reports.size) else @length }

// The count that closed each stretch, with the answer last.
pub fn Round.counts_given(self) -> List<Answer> {
  // None is shown again before the verdict.
  claim if @phase is :reviewing(said) { result == @reports + [said] } else { result.is_empty() }

  if @phase is :reviewing(said) { @reports + [said] } else { [] }
}

pub fn Round.wants_a_count(self) -> Bool { @phase is :checking | :asking }
pub fn Round.is_running(self) -> Bool { @runs_until is not none }

pub fn Round.are_roofs_lifted(self) -> Bool {
  // Nobody looks under the roofs before they've answered.
  claim result == (@phase is not :briefing | :watching | :checking | :asking)

  @phase is :reviewing(_)
}

// Starts or resumes the visit. A replay that's at its end starts over.
pub fn Round.play(edit self) {
  claim if not old @are_roofs_lifted() { @time == old @time and not @are_roofs_lifted() }
  claim if old @are_roofs_lifted() { @phase == old @phase }
  claim is_same_go(self, old self)

  // A replay doesn't stop at the checks.
  claim match old @phase {
    :checking | :asking => identical(self, old self)
    :briefing | :watching => @runs_until == old @next_stop()
    :reviewing(_) => @runs_until == @length
  }

  stop = @next_stop()
  match @phase {
    :checking | :asking => return
    :briefing | :watching => @phase = :watching
    :reviewing(_) => if @time == @length { @time = 0 }
  }

  @runs_until = stop
}

spec fn is_same_go(a: Round, b: Round) -> Bool {
  a.length == b.length and a.check_times == b.check_times and a.reports == b.reports
}

pub fn Round.pause(edit self) {
  claim @time == old @time and @phase == old @phase and is_same_go(self, old self)
  claim not @is_running()

  @runs_until = none
}

pub fn Round.advance(edit self, elapsed: Int) {
  claim old @time <= @time <= old @time + 200
  claim @are_roofs_lifted() == old @are_roofs_lifted()
  claim old @phase == :watching or @phase == old @phase

  // A running clock keeps time, even on a slow device, and runs until its stop. A stopped one stays
  // put. Reaching a check brings its sheet, and the end of the visit brings the question.
  claim match old @runs_until {
    some(stop) => @time == min(old @time + min(max(elapsed, 0), 200), stop)
      and @runs_until == if @time < stop { some(stop) } else { none }
    none => identical(self, old self)
  }

  claim if old @phase == :watching and old @is_running() {
    @phase
      == if @time == @length {
        :asking
      } else if @check_times.get(@reports.size) == @time {
        :checking
      } else {
        :watching
      }
  }

  claim is_same_go(self, old self)

  stop = @runs_until else return
  @time = min(@time + elapsed.clamp(0, longest_step), stop)
  if @time == stop {
    @runs_until = none
    if @phase == :watching {
      @phase = if stop < @length { :checking } else { :asking }
    }
  }
}

// Takes the count at a check, right or wrong, and resumes the visit. Returns false unless a check
// is waiting.
pub fn Round.report(edit self, count: Answer) -> Bool {
  claim result == (old @phase == :checking)
  claim if result {
    @reports == old @reports + [count] and @phase == :watching and @is_running()
  } else {
    identical(self, old self)
  }

  claim @time == old @time and @length == old @length and @check_times == old @check_times

  if @phase != :checking { return false }
  @runs_until = @check_times.get(@reports.size + 1) else @length
  @reports.push(count)
  @phase = :watching
  true
}

// Returns false unless the question is waiting for an answer.
pub fn Round.submit(edit self, answer: Answer) -> Bool {
  claim result == (old @phase == :asking)
  claim if result { @phase == :reviewing(answer) } else { identical(self, old self) }
  claim @time == old @time and is_same_go(self, old self) and @runs_until == old @runs_until

  if @phase != :asking { return false }
  @phase = :reviewing(answer)
  true
}

// Winds a replay to `from`, and plays it as far as `until` if that's later.
pub fn Round.replay(edit self, from: Int, until: Int) {
  claim @phase == old @phase and is_same_go(self, old self)
  claim if not @are_roofs_lifted() { identical(self, old self) }
  claim if @are_roofs_lifted() and 0 <= from <= until <= @length {
    @time == from and @runs_until == if from < until { some(until) } else { none }
  }

  if not @are_roofs_lifted() { return }
  (start, stop) = (from.clamp(0, @length), until.clamp(0, @length))
  @time = start
  @runs_until = if stop > start { stop } else { none }
}
