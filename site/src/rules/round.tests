fn some_answer() -> Answer { Answer.of(5, [1, 2, 0, 0]) else panic("that fits the group") }

test "a round runs to the question, and can't be wound or answered before then" {
  var go = Round(300)
  go.advance(100)
  expect go.time == 0
  go.play()
  go.advance(5000)
  go.replay(0, 0)
  expect go.time == 200 and not go.submit(some_answer())
  go.pause()
  go.advance(50)
  expect (go.time, go.phase) == (200, :watching)
  go.play()
  go.advance(150)
  expect (go.time, go.phase, go.is_running()) == (300, :asking, false)
}

test "a replay plays the part that's asked for, and starts over from its end" {
  var go = Round(200)
  go.play()
  go.advance(200)
  expect go.submit(some_answer()) and not go.submit(some_answer())
  go.replay(50, 120)
  go.advance(100)
  expect (go.time, go.is_running()) == (120, false)
  go.play()
  go.advance(100)
  expect (go.time, go.is_running(), go.are_roofs_lifted()) == (200, false, true)
  go.play()
  expect (go.time, go.is_running()) == (0, true)
}

test "a round waits at each check until it's given a count, and its replay doesn't" {
  first = Answer.of(5, [1, 0, 0, 0]) else panic("that fits the group")
  second = Answer.of(5, [0, 3, 0, 0]) else panic("that fits the group")
  var go = Round(190, check_times: [50, 120])
  go.play()
  expect not go.report(first)
  for (time, count) in [(50, first), (120, second)] {
    go.advance(200)
    go.play()
    go.advance(200)
    expect (go.time, go.phase) == (time, :checking) and not go.submit(count)
    expect go.report(count) and not go.report(count)
  }

  go.advance(200)
  expect go.phase == :asking and not go.report(first) and go.counts_given() == []
  expect go.submit(some_answer())
  expect go.counts_given() == [first, second, some_answer()]
  go.play()
  go.advance(150)
  expect (go.time, go.is_running()) == (150, true)
}
