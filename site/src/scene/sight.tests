// Every move can be seen. A model of the picture says who's in plain sight, and is quick enough to
// try on many visits. Chromium then checks that the real drawing keeps to that model.
import test_tabs { BoundingBox, BrowserTab, css, open_tab, wait }
import ../helpers { clock, encloses, type_keys, watch_to_the_end }
import ../rules/castle { Castle }
import ../rules/crossing { Crossing, largest_group }
import ../rules/round { longest_step }
import ../rules/schedule { Schedule }
import ../rules/visit { Visit }
import ../tour/pace { Pace }
import ../tour/planner
import ../tour/week { Day }
import ./layout
import ./staging { Pose, poses }
import ./trail { Point }

const frame = 20

pub fn figure_box(feet: Point) -> BoundingBox {
  BoundingBox { x: feet.x - 13.0, y: feet.y - 53.0, width: 26.0, height: 56.0 }
}

pub fn roof_box(floor: Point) -> BoundingBox {
  BoundingBox { x: floor.x - 93.0, y: floor.y - 171.0, width: 186.0, height: 189.0 }
}

pub fn is_in_plain_sight(castle: Castle, pose: Pose, everyone: [Pose]) -> Bool {
  figure = figure_box(pose.feet)
  width = layout.width(castle)
  picture = BoundingBox { x: -width / 2.0, y: 0.0, width, height: layout.height }
  is_by_a_roof = castle.towers.any(tower => roof_box(layout.room(castle, tower)).overlaps(figure))

  // Any nearer than this, and one head could hide the other.
  is_jostled = everyone.any(other => {
    offset = pose.feet - other.feet
    other.tourist != pose.tourist and offset.x.abs() < 14.0 and offset.y.abs() < 20.0
  })

  is_walking = pose.opacity == 1.0 and pose.stride != 0.0
  is_walking and encloses(picture, figure) and not is_by_a_roof and not is_jostled
}

// The longest that a tourist is in plain sight without a break, in the visit's milliseconds.
fn longest_look(visit: Visit, next: Crossing, tourist: Int) -> Int {
  var longest = 0, so_far = 0
  for time in next.starts..next.ends by frame {
    everyone = poses(visit, time, false)
    pose = everyone.first_where(one => one.tourist == tourist) else panic("a walker isn't drawn")
    so_far = if is_in_plain_sight(visit.castle, pose, everyone) { so_far + frame } else { 0 }
    longest = max(longest, so_far)
  }

  longest
}

fn expect_everyone_seen(visit: Visit) {
  for next in visit.crossings {
    for tourist in next.party {
      look = longest_look(visit, next, tourist)

      // These are the player's milliseconds.
      expect F64(look) / Pace.stroll.speed >= 500.0
      for pace in Pace.all { expect F64(look) / pace.speed >= 300.0 }

      // However badly the browser stalls, it draws them there in two frames.
      expect look >= 2 * longest_step
    }
  }
}

test "at every pace, everyone who crosses is seen walking, clear of the roofs and of each other" (
  day: Day,
  seed: u32,
) {
  expect_everyone_seen(planner.plan(day, seed))
}

// Waiting for a check changes who's standing in the crowd as a party goes by.
test "so is everyone in a visit that has radio checks" (day: Day, seed: u32) {
  expect_everyone_seen(Schedule.with_checks(planner.plan(day, seed)).visit)
}

// Sunday's path to Sun is the shortest, and it passes the whole crowd.
test "so is everyone in the most crowded visits that are known" {
  planned = planner.plan(:sunday, each(1230, 1398))
  expect_everyone_seen(planned)
  expect_everyone_seen(Schedule.with_checks(planned).visit)
}

// Turns the picture's coordinates into the window's.
pub data Lens { origin: Point, scale: F64 }

// It's measured from where the first and the last floor are drawn.
pub fn Lens.measure(tab: BrowserTab, castle: Castle) -> Lens {
  drawn = tab.bounding_boxes(css(".boards"))
    .map(box => Point { x: box.x + box.width / 2.0, y: box.y + box.height / 2.0 })

  planned = castle.towers.map(tower => layout.room(castle, tower))
  last = planned.size - 1
  scale = (drawn[last].x - drawn[0].x) / (planned[last].x - planned[0].x)
  Lens { origin: drawn[0] - planned[0] * scale, scale }
}

pub fn Lens.show(self, box: BoundingBox) -> BoundingBox {
  corner = @origin + Point { x: box.x, y: box.y } * @scale
  BoundingBox { x: corner.x, y: corner.y, width: box.width * @scale, height: box.height * @scale }
}

test "figures are drawn where the model has them, and only roofs of its size are in front"
    with test_tabs {
  set_time_limit(120s)
  day = each(Day.all)
  visit = planner.plan(day, 2)
  tab = open_tab("/?day={day.name}&group=2")
  tab.set_frame_rate(5)
  lens = Lens.measure(tab, visit.castle)
  roofs = visit.castle.towers.map(tower => lens.show(roof_box(layout.room(visit.castle, tower))))

  tab.click("Let them in")
  while tab.count(css(".bus")) == 0 {
    everyone = poses(visit, clock(tab), false)
    expect tab.count(css(".tourist")) == everyone.size
    if not everyone.is_empty() {
      for i, drawn in tab.bounding_boxes(css(".tourist")) {
        expect encloses(lens.show(figure_box(everyone[i].feet)), drawn)
      }

      for in_front in tab.bounding_boxes(css(".tourist ~ :not(.tourist)")) {
        expect roofs.any(roof => encloses(roof, in_front))
      }
    }

    wait(2s)
  }
}

test "the roofs cover the rooms until the answer, and are then clear of everyone in them"
    with test_tabs {
  set_time_limit(120s)
  castle = Day.sunday.castle()
  tab = open_tab("/?day=sunday&group=2")
  watch_to_the_end(tab)
  expect_rooms(tab, castle, are_covered: true)
  type_keys(tab, "1 1 1 1 enter")
  expect_rooms(tab, castle, are_covered: false)
  tab.click("Another group")
  expect_rooms(tab, castle, are_covered: true)
}

// It tries every spot that anyone could stand on, once the roofs have had time to move.
fn expect_rooms(tab: BrowserTab, castle: Castle, are_covered: Bool = true) {
  wait(2s)
  lens = Lens.measure(tab, castle)
  roofs = tab.bounding_boxes(css(".roof"))
  for i, tower in castle.towers {
    for tourist in 0..largest_group {
      figure = lens.show(figure_box(layout.spot(castle, tower, tourist)))
      expect if are_covered {
        encloses(roofs[i], figure)
      } else {
        not roofs.any(roof => roof.overlaps(figure))
      }
    }
  }
}
