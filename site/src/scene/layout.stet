// Where things are in the picture. Its x is measured from the middle, and its y from the top.
import ../rules/castle { Castle, Route }
import ../rules/place { Place }
import ./trail { Point, Trail }

pub const height = 650.0
pub const ground = 430.0
pub const crowd_y = 540.0
pub const far_lane = 616.0
pub const room_radius = 82.0
pub const shaft_radius = 58.0

const tower_spacing = 290.0
const low_floor = 318.0
const high_floor = 234.0

pub fn width(castle: Castle) -> F64 { max(F64(castle.towers.size) * tower_spacing - 70.0, 600.0) }

// The middle of the floor of a tower's one room, which is under its roof.
pub fn room(castle: Castle, tower: Place) -> Point {
  Point {
    x: (F64(Int(tower)) - F64(castle.towers.size + 1) / 2.0) * tower_spacing,
    y: if castle.tall_towers.has(tower) { high_floor } else { low_floor },
  }
}

// Each tourist has their own spot in every place, so that nobody ever stands on anybody else.
// The spots are in two staggered rows, and spread out from the middle.
pub fn spot(castle: Castle, place: Place, tourist: Int) -> Point {
  side = if tourist % 2 == 0 { -1.0 } else { 1.0 }
  rank = F64(tourist / 2)
  row = if tourist % 4 is 0 | 3 { 1.0 } else { -1.0 }
  if place == :lawn {
    Point { x: side * (30.0 + rank * 15.0), y: crowd_y + 4.0 + row * 11.0 }
  } else {
    room(castle, place) + Point { x: side * (6.0 + rank * 12.0), y: 1.0 + row * 7.0 }
  }
}

// The line that's walked from one place to the next. A bridge's starts and ends just inside the
// walls.
pub fn trail(castle: Castle, from: Place, to: Place) -> Trail {
  if Int(from) > Int(to) { return trail(castle, to, from).reversed() }
  if from == :lawn { garden_path(room(castle, to).x) } else { bridge(castle, from, to) }
}

fn garden_path(door_x: F64) -> Trail {
  edge_of_crowd = Point { x: (112.0).copysign(door_x), y: crowd_y }
  corner = Point { x: door_x + (24.0).copysign(door_x), y: crowd_y }
  Trail.curve(edge_of_crowd, corner, Point { x: door_x, y: ground + 10.0 })
}

fn bridge(castle: Castle, left: Place, right: Place) -> Trail {
  // A long bridge is nearer to the viewer, so that it has a doorway of its own.
  depth = Point { y: if is_long(Route { a: left, b: right }) { 9.0 } else { 0.0 } }
  (start, end) = (room(castle, left) + depth, room(castle, right) + depth)
  inside = Point { x: room_radius - 18.0 }
  outside = Point { x: room_radius + 10.0 }
  Trail { points: [start + inside, start + outside, end - outside, end - inside] }
}

// Whether it's a bridge that passes in front of another tower.
pub fn is_long(route: Route) -> Bool {
  not route.is_door() and (Int(route.a) - Int(route.b)).abs() > 1
}
