import ./crossing { GroupSize }
import ./place { Place }
import ./visit { Visit, tower_capacity }

pub type Digit = Int where 0 <= it <= tower_capacity

// What the player says. They give a count for each tower, and the rest of the group is outdoors.
pub type Answer { pub readonly group: GroupSize, counts: [Digit; 4] }
  claim @counts[0] + @counts[1] + @counts[2] + @counts[3] <= @group

// The counts are for Rose, Sun, Fern and Moon. It's none if they come to more than the group.
pub fn Answer.of(group: GroupSize, counts: [Digit; 4]) -> Answer? {
  claim (result is none) == (counts[0] + counts[1] + counts[2] + counts[3] > group)
  claim if result is some(answer) {
    answer.group == group
      and answer.at(:rose) == counts[0]
      and answer.at(:sun) == counts[1]
      and answer.at(:fern) == counts[2]
      and answer.at(:moon) == counts[3]
  }

  if counts[0] + counts[1] + counts[2] + counts[3] > group { return none }
  Answer { group, counts }
}

pub fn Answer.empty_towers(group: GroupSize) -> Answer { Answer { group, counts: [0; 4] } }

pub fn Answer.indoors(self) -> Int { @counts[0] + @counts[1] + @counts[2] + @counts[3] }

pub fn Answer.at(self, place: Place) -> Int {
  claim result >= 0

  if place == :lawn { @group - @indoors() } else { @counts[Int(place) - 1] }
}

pub fn Answer.is_right(self, visit: Visit) -> Bool {
  claim result == every place: Place { @at(place) == visit.remaining(place) }

  Place.all.all(place => @at(place) == visit.remaining(place))
}

// The sum that's shown under the question is of the towers' counts, and comes to the whole group.
pub proof fn answers_add_up(answer: Answer) {
  claim answer.indoors() == answer.at(:rose) + answer.at(:sun) + answer.at(:fern) + answer.at(:moon)
  claim answer.indoors() + answer.at(:lawn) == answer.group
}
