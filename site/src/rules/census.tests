import ./castle { Castle, Route }
import ./crossing { Crossing }

test "a walker leaves one count on setting off, and joins the next on arriving" {
  routes: List<Route> = [Route { a: :lawn, b: :sun }]
  var day_out = Visit(Castle { name: "Test", towers: [:rose, :sun], tall_towers: [], routes }, 5)
  expect day_out.send(Crossing { from: :lawn, to: :sun, party: [1, 3], starts: 100, ends: 2000 })

  expect take_census(day_out, 99) == Census { standing: [5, 0, 0, 0, 0], walking: 0 }
  expect take_census(day_out, 100) == Census { standing: [3, 0, 0, 0, 0], walking: 2 }
  expect take_census(day_out, 1999) == Census { standing: [3, 0, 0, 0, 0], walking: 2 }
  expect take_census(day_out, 2000) == Census { standing: [3, 0, 2, 0, 0], walking: 0 }
}
