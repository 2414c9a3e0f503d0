import ./answer { Digit }
import ./castle { Castle, Route }

// This leaves 3 on the lawn, 3 in Rose, 3 in Sun and 1 in Fern.
fn sample() -> Visit {
  routes: List<Route> = [
    Route { a: :lawn, b: :rose },
    Route { a: :rose, b: :sun },
    Route { a: :sun, b: :fern },
  ]
  var day_out =
    Visit(Castle { name: "Test", towers: [:rose, :sun, :fern], tall_towers: [], routes }, 10)
  moves: List<(Place, Place, crossing.Party)> = [
    (:lawn, :rose, [0, 1, 2, 3, 4, 5, 6, 7]),
    (:rose, :sun, [0]),
    (:rose, :sun, [1, 2]),
    (:sun, :fern, [1]),
    (:rose, :sun, [3]),
    (:rose, :lawn, [4]),
  ]
  for index, (from, to, party) in moves {
    starts = index * 3000
    expect day_out.send(Crossing { from, to, party, starts, ends: starts + 2000 })
  }

  day_out
}

fn explain(rose: Digit, sun: Digit, fern: Digit) -> List<(Int, SlipKind)> {
  said = Answer.of(10, [rose, sun, fern, 0]) else panic("that's more than the group")
  explanations(sample(), said).map(slip => (slip.index, slip.kind))
}

test "a right answer needs no explanation" { expect explain(3, 3, 1) == [] }

test "a missed crossing is found, at a bridge or at a door" {
  expect explain(3, 4, 0) == [(3, :missed)]
  expect explain(4, 3, 1) == [(0, :one_more), (5, :missed)]
}

test "a crossing that was counted backward is found" { expect explain(5, 3, 1) == [(5, :reversed)] }

test "a party that was taken for one more or one fewer is found" {
  expect explain(2, 3, 1) == [(0, :one_fewer)]
  expect explain(2, 4, 1) == [(2, :one_more)]
}

test "a lone tourist isn't taken for a pair, or a party for two fewer than it was" {
  expect explain(3, 2, 2) == []
  expect explain(1, 3, 1) == []
}

test "all the slips that give the same error are offered" {
  expect explain(4, 2, 1) == [(1, :missed), (2, :one_fewer), (4, :missed)]
  expect explain(5, 1, 1) == [(1, :reversed), (2, :missed), (4, :reversed)]
}

test "a crossing that explains only part of the error isn't offered" {
  expect explain(4, 4, 0) == []  // Two were missed.
  expect explain(4, 2, 2) == []  // One was missed, and Fern is wrong as well.
  expect explain(1, 5, 1) == []  // The error is the wrong way round.
}
