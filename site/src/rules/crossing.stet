// A crossing is what the player sees, and a tally is the count that they keep in their head.
import ./place { Place }

pub const largest_group = 12
pub const most_crossings = 100

pub type GroupSize = Int where 1 <= it <= largest_group

// Tourists are numbered from zero.
pub type Tourist = Int where 0 <= it < largest_group
pub type Party = List<Tourist> where 1 <= it.size <= largest_group

// Milliseconds since the visit began.
pub type Time = Int where 0 <= it <= 3_600_000

// A party walks from one place to another, through a door or over a bridge.
pub data Crossing { from: Place, to: Place, party: Party, starts: Time, ends: Time }
  where from != to and starts < ends

pub fn Crossing.has(self, tourist: Int) -> Bool { @party.any(member => member == tourist) }

// How many heads this crossing adds to a place.
pub fn Crossing.change(self, place: Place) -> Int {
  if place == @to { @party.size } else if place == @from { -@party.size } else { 0 }
}

pub fn Crossing.is_under_way(self, time: Int) -> Bool { @starts <= time < @ends }

pub fn Crossing.overlaps(self, other: Crossing) -> Bool {
  @starts < other.ends and other.starts < @ends
}

// The count for a place after these crossings. Everyone begins on the lawn.
pub fn tally(group: GroupSize, crossings: [Crossing], place: Place) -> Int {
  require crossings.size <= most_crossings
  claim never panics

  at_first = if place == :lawn { group } else { 0 }
  at_first + crossings.sum(crossing => crossing.change(place))
}

// The count for a place at an instant. A party leaves one count as it sets off, and joins the other
// when it has arrived.
pub spec fn tally_at(group: GroupSize, crossings: [Crossing], place: Place, time: Int) -> Int {
  at_first = if place == :lawn { group } else { 0 }
  arrived = crossings.sum(c => if c.to == place and c.ends <= time { c.party.size } else { 0 })
  left = crossings.sum(c => if c.from == place and c.starts <= time { c.party.size } else { 0 })
  at_first + arrived - left
}

// No list of crossings can lose a tourist or invent one.
pub proof fn tallies_add_up(group: GroupSize, crossings: [Crossing]) {
  require crossings.size <= most_crossings

  spec indoors = tally(group, crossings, :rose)
    + tally(group, crossings, :sun)
    + tally(group, crossings, :fern)
    + tally(group, crossings, :moon)
  claim indoors + tally(group, crossings, :lawn) == group

  if crossings.size > 0 { tallies_add_up(group, crossings[..crossings.size - 1]) }
}

// Once every party has set off, a place's count can only rise to its last one.
pub proof fn arrivals_come_later(group: GroupSize, crossings: [Crossing], place: Place, time: Int) {
  require crossings.size <= most_crossings
  require every crossing in crossings { crossing.starts <= time }
  claim tally_at(group, crossings, place, time) <= tally(group, crossings, place)

  if crossings.size > 0 {
    arrivals_come_later(group, crossings[..crossings.size - 1], place, time)
  }
}
