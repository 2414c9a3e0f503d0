import ./place { Place }

// A way between two places, which can be walked in either direction. One that has the lawn at an
// end is a door, and any other is a bridge.
pub data Route { a: Place, b: Place }

pub fn Route.is_door(self) -> Bool { @a == :lawn or @b == :lawn }

// Its towers are the first few, in order, which is how an answer's rows are matched to them.
pub data Castle { name: Text, towers: List<Place>, tall_towers: List<Place>, routes: List<Route> }
  where towers.size <= 4 and towers == Place.all[1..1 + towers.size]

pub fn Castle.has(self, place: Place) -> Bool { place == :lawn or @towers.has(place) }

// Whether there's a door or a bridge between two of the castle's places.
pub fn Castle.joins(self, from: Place, to: Place) -> Bool {
  claim result
    == (@has(from) and @has(to) and any route in @routes {
      (route.a, route.b) == (from, to) or (route.a, route.b) == (to, from)
    })

  @has(from)
    and @has(to)
    and (@routes.has(Route { a: from, b: to }) or @routes.has(Route { a: to, b: from }))
}
