// Turns a visit and a time into a pose for each tourist. Nothing is remembered from one frame to
// the next, so a replay shows exactly what was seen, and can be wound to any point.
import ../rules/castle { Castle }
import ../rules/crossing { Crossing }
import ../rules/place { Place }
import ../rules/visit { Visit }
import ./layout
import ./timing
import ./trail { Point, Trail }

pub data Pose {
  key tourist: Int,
  feet: Point,
  faces_left: Bool,
  // How far the legs have swung, from -1 to 1.
  stride: F64 = 0.0,
  opacity: F64 = 1.0,
}

// One part of a walk.
data Leg { trail: Trail, takes: Int, opacity: (F64, F64) = (1.0, 1.0) }

// The tourists to draw, from the back to the front. Those who are standing under a roof are left
// out, and everyone else is drawn just once.
pub fn poses(visit: Visit, time: Int, are_roofs_lifted: Bool) -> List<Pose> {
  claim every tourist: Int {
    result.count(pose => pose.tourist == tourist)
      == Int(0 <= tourist < visit.group and is_on_stage(visit, tourist, time, are_roofs_lifted))
  }

  var found = List<Pose>()
  for tourist in 0..visit.group {
    match visit.locate(tourist, time) {
      :at(:lawn) => if waiting(visit, tourist, time) is some(pose) { found.push(pose) }
      :at(_) if not are_roofs_lifted => continue
      :at(place) => found.push(standing(tourist, layout.spot(visit.castle, place, tourist)))
      :on_the_way(crossing) => found.push(walking(visit.castle, crossing, tourist, time))
    }
  }

  found.sorted_by(pose => pose.feet.y.to_int_clamped())
}

spec fn is_on_stage(visit: Visit, tourist: Int, time: Int, are_roofs_lifted: Bool) -> Bool {
  match visit.locate(tourist, time) {
    :on_the_way(_) => true
    :at(:lawn) => not is_aboard(visit, tourist, time)
    :at(_) => are_roofs_lifted
  }
}

// The bus's distance along the road from its stop, once it's on its way. It comes only when every
// crossing is over, so it never hides one.
pub fn bus_offset(visit: Visit, time: Int) -> F64? {
  claim if result is not none {
    every crossing in visit.crossings { crossing.ends <= time }
  }

  if time < visit.finishes { return none }
  left = 1.0 - min(F64(time - visit.finishes) / F64(timing.bus_approach), 1.0)
  -1100.0 * left * left
}

pub fn is_aboard(visit: Visit, tourist: Int, time: Int) -> Bool {
  // Nobody boards before every crossing is over, or from inside a tower.
  claim if result {
    time >= visit.finishes and visit.locate(tourist, time) == :at(:lawn)
  }

  visit.last_places[tourist] == :lawn and time >= timing.boards(visit, tourist) + timing.boarding
}

// Someone on the lawn stands there until the bus has come, and then walks in behind it.
fn waiting(visit: Visit, tourist: Int, time: Int) -> Pose? {
  claim match result {
    some(pose) => pose.tourist == tourist and not is_aboard(visit, tourist, time)
    none => is_aboard(visit, tourist, time)
  }

  if is_aboard(visit, tourist, time) { return none }
  spot = layout.spot(visit.castle, :lawn, tourist)
  elapsed = time - timing.boards(visit, tourist)
  if elapsed < 0 { return standing(tourist, spot) }
  straight(spot, Point { x: spot.x, y: layout.far_lane }, timing.boarding).pose(tourist, elapsed)
}

// Those on the right of a place face left, so that everyone faces the middle.
fn standing(tourist: Int, feet: Point) -> Pose {
  Pose { tourist, feet, faces_left: tourist % 2 == 1 }
}

fn walking(castle: Castle, crossing: Crossing, tourist: Int, time: Int) -> Pose {
  claim result.tourist == tourist

  position = crossing.party.find_where(member => member == tourist) else panic("not in the party")
  var elapsed = time - crossing.starts - position * timing.gap_in_file
  if elapsed < 0 {
    return standing(tourist, layout.spot(castle, crossing.from, tourist))
  }

  for leg in itinerary(castle, crossing.from, crossing.to, tourist) {
    if elapsed < leg.takes { return leg.pose(tourist, elapsed) }
    elapsed -= leg.takes
  }

  standing(tourist, layout.spot(castle, crossing.to, tourist))
}

fn Leg.pose(self, tourist: Int, elapsed: Int) -> Pose {
  share = F64(elapsed) / F64(@takes)
  Pose {
    tourist,
    feet: @trail.at(share),
    faces_left: @trail.end().x < @trail.start().x,
    stride: (F64(elapsed) / 70.0).sin(),
    opacity: @opacity.0 + (@opacity.1 - @opacity.0) * share,
  }
}

fn itinerary(castle: Castle, from: Place, to: Place, tourist: Int) -> List<Leg> {
  if to == :lawn {
    way_in = itinerary(castle, to, from, tourist)
    return way_in.reversed().map(leg => leg.reversed())
  }

  way = layout.trail(castle, from, to)
  (start, end) = (layout.spot(castle, from, tourist), layout.spot(castle, to, tourist))
  setting_off = straight(start, way.start(), timing.mustering(from))
  in_the_open = Leg { trail: way, takes: timing.on_trail(castle, from, to) }
  if from.is_tower() {
    return [setting_off, in_the_open, straight(way.end(), end, timing.mustering(to))]
  }

  // The stairs between the door and the room are inside the tower.
  doorway = straight(way.end(), way.end() + Point { y: -4.0 }, timing.in_doorway)
  stairhead = straight(layout.room(castle, to), end, timing.mustering(to))
  [
    setting_off,
    in_the_open,
    Leg { ..doorway, opacity: (1.0, 0.0) },
    Leg { ..stairhead, opacity: (0.0, 1.0) },
  ]
}

fn straight(start: Point, end: Point, takes: Int) -> Leg {
  Leg { trail: Trail { points: [start, end] }, takes }
}

fn Leg.reversed(self) -> Leg {
  Leg { trail: @trail.reversed(), takes: @takes, opacity: (@opacity.1, @opacity.0) }
}
