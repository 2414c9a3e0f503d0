// How long walking takes, in milliseconds. Everyone walks at one speed, so a long way takes longer.
import ../rules/castle { Castle }
import ../rules/place { Place }
import ../rules/crossing { Time }
import ../rules/visit { Visit }
import ./layout

// A party goes in single file, this far apart, so that it can be counted.
pub const gap_in_file = 260

// The time to fade into a doorway, on the way to the stairs.
pub const in_doorway = 250

pub const bus_approach = 1300
pub const boarding = 600

const pixels_a_second = 112.0

// The time to get between one's own spot in a place and the way out of it.
pub fn mustering(place: Place) -> Int {
  if place == :lawn { 900 } else { 450 }
}

pub fn on_trail(castle: Castle, from: Place, to: Place) -> Int {
  (layout.trail(castle, from, to).length() / pixels_a_second * 1000.0).to_int_clamped()
}

// From when the first of a party sets off until the last of it has stopped.
pub fn whole_crossing(castle: Castle, from: Place, to: Place, party_size: Int) -> Int {
  at_door = if from == :lawn or to == :lawn { in_doorway } else { 0 }
  each = mustering(from) + on_trail(castle, from, to) + at_door + mustering(to)
  each + (party_size - 1) * gap_in_file
}

// When a tourist who's on the lawn sets off for the bus.
pub fn boards(visit: Visit, tourist: Int) -> Int { visit.finishes + bus_approach + tourist * 40 }

pub fn whole_visit(visit: Visit) -> Time {
  // The question doesn't come while anyone is still crossing.
  claim every crossing in visit.crossings { crossing.ends <= result }

  boards(visit, visit.group) + boarding
}
