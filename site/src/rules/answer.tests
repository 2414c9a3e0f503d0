test "whoever isn't in a tower is outdoors" {
  said = Answer.of(12, [1, 2, 0, 4]) else panic("that fits the group")
  expect Place.all.map(place => said.at(place)) == [5, 1, 2, 0, 4]
}

test "an answer can have the whole group indoors, but no more" {
  expect Answer.of(6, [3, 0, 0, 3]) is not none
  expect Answer.of(6, [3, 0, 1, 3]) is none
}
