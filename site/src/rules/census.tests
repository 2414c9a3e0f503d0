import ./castle { Castle, Route }
import ./crossing { Crossing }

test "a walker leaves one count on setting off, and joins the next on arriving" {
  routes: List<Route> = [Route { a: :lawn, b: :sun }]
  var visit = Visit(Castle { name: "Test", towers: [:rose, :sun], tall_towers: [], routes }, 5)
  expect visit.send(Crossing { from: :lawn, to: :sun, party: [1, 3], starts: 100, ends: 2000 })

  expect take_census(visit, 99) == Census { standing: [5, 0, 0, 0, 0], walking: 0 }
  expect take_census(visit, 100) == Census { standing: [3, 0, 0, 0, 0], walking: 2 }
  expect take_census(visit, 1999) == Census { standing: [3, 0, 0, 0, 0], walking: 2 }
  expect take_census(visit, 2000) == Census { standing: [3, 0, 2, 0, 0], walking: 0 }
}
