test "a trail is followed by distance, round its corners" {
  trail = Trail { points: [Point {}, Point { x: 30.0 }, Point { x: 30.0, y: 10.0 }] }
  expect trail.length() == 40.0
  expect trail.at(0.0) == Point {}
  expect trail.at(0.5) == Point { x: 20.0 }
  expect trail.at(0.875) == Point { x: 30.0, y: 5.0 }
  expect trail.at(1.0) == Point { x: 30.0, y: 10.0 }
  expect trail.reversed().at(0.5) == Point { x: 20.0 }
}
