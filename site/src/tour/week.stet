// The week's seven castles. Each day asks a little more than the one before.
import ../rules/castle { Castle, Route }
import ../rules/crossing { GroupSize }
import ../rules/place { Place }

// `at_once` is how many parties may be on the move together.
pub table Day | title: Str  | group: GroupSize | crossings: Int | largest_party: Int | at_once: Int {
  monday      | "Monday"    | 7                | 9              | 1                  | 1
  tuesday     | "Tuesday"   | 8                | 9              | 2                  | 1
  wednesday   | "Wednesday" | 8                | 10             | 2                  | 1
  thursday    | "Thursday"  | 9                | 11             | 2                  | 2
  friday      | "Friday"    | 10               | 13             | 3                  | 2
  saturday    | "Saturday"  | 11               | 15             | 3                  | 2
  sunday      | "Sunday"    | 12               | 18             | 4                  | 3
}

pub fn Day.next(self) -> Day? { Day.all.get(Int(self) + 1) }

pub table briefing(day: Day) -> Str {
  :monday    => "One door and one bridge. They’ll go one at a time."
  :tuesday   => "There are two doors now, and some of them go in pairs."
  :wednesday => "Three towers. The one in the middle has no door."
  :thursday  => "A long bridge passes Sun by, and they’ve stopped taking turns."
  :friday    => "They move in clumps of up to three, two clumps at a time."
  :saturday  => "Four towers, and the bridges are busy."
  :sunday    => "The evening tour. Clumps of up to four, going every which way."
}

pub fn Day.castle(self) -> Castle {
  match self {
    :monday => castle_of("Little Wicket", 2, doors: [:rose], tall: [])
    :tuesday => castle_of("Twyford Keep", 2, doors: [:rose, :sun], tall: [:sun])
    :wednesday => castle_of("Three Hats", 3, doors: [:rose, :fern], tall: [:rose, :fern])
    :thursday => with_long_bridge(castle_of("Roundabout Hall", 3, doors: [:rose], tall: [:sun]))
    :friday => with_long_bridge(castle_of("Castle Muddle", 3, doors: [:rose, :fern], tall: [:sun]))
    :saturday => castle_of("Fourwinds", 4, doors: [:rose, :fern], tall: [:sun, :fern])
    :sunday => with_long_bridge(castle_of("Great Kerfuffle", 4, doors: [:rose, :sun, :moon], tall: [
      :sun, :moon,
    ]))
  }
}

// The towers stand in a row, and each has a bridge to the next.
fn castle_of(
  name: Str,
  tower_count: Int,
  doors: List<Place> = [],
  tall: List<Place> = [],
) -> Castle {
  towers: List<Place> = Place.all[1..1 + tower_count]
  var routes = doors.map(tower => Route { a: :lawn, b: tower })
  for i in 1..towers.size { routes.push(Route { a: towers[i - 1], b: towers[i] }) }
  Castle { name, towers, tall_towers: tall, routes }
}

// This bridge passes in front of Sun, which has to be tall enough to be clear of it.
fn with_long_bridge(take castle: Castle) -> Castle {
  Castle { ..castle, routes: castle.routes + [Route { a: :rose, b: :fern }] }
}
