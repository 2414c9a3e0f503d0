// Takes the photographs for test/pixels.mjs. A page test can tell where something is drawn, but
// only pixels can tell whether it shows.
import test_tabs { BoundingBox, BrowserTab, wait }
import ../helpers { clock, open_at, type_keys }
import ../rules/castle { Castle, Route }
import ../rules/visit { Visit }
import ../tour/planner
import ../tour/week { Day }
import ./layout
import ./sight { Lens, figure_box, is_in_plain_sight }
import ./staging { Pose, poses }
import ./timing

// A tourist should either show in part of a photograph, or leave it just as it is in `empty`.
data Sighting { tourist: Int, shows: Bool, photo: Text, empty: Text, box: BoundingBox }

fn Sighting.line(self) -> Text {
  box = "{@box.x} {@box.y} {@box.width} {@box.height}"
  "{if @shows { "shown" } else { "hidden" }} {@photo} {@empty} {box} {@tourist}"
}

// Plays one visit from its briefing to its replay. Each line of the result is a Sighting.
fn photograph(day: Day, width: Int, height: Int, is_dark: Bool = false) -> Text {
  name = "pixels-{day.name}-{width}"
  visit = planner.plan(day, 2)
  tab = open_at(width, height, "/?day={day.name}&group=2")
  tab.set_dark_mode(is_dark)
  tab.set_frame_rate(5)

  var sightings = watch(tab, visit, name)
  sightings.append(lift_the_roofs(tab, visit, name))
  sightings.map(sighting => sighting.line()).join("\n")
}

// Photographs the crowd, someone well on their way along each path and bridge, and the empty
// castle.
fn watch(tab: BrowserTab, visit: Visit, name: Str) -> List<Sighting> {
  tab.click("Let them in")
  lens = Lens.measure(tab, visit.castle)
  empty = "{name}-empty"
  var sightings = List<Sighting>(), unseen = visit.castle.routes
  while not unseen.is_empty() {
    time = clock(tab)
    if time >= visit.finishes { panic("nobody was photographed on a path or a bridge") }
    photo = "{name}-{time}"
    everyone = poses(visit, time, false)
    walkers = everyone.filter(pose => is_in_plain_sight(visit.castle, pose, everyone))
    routes_left = unseen.size
    unseen.retain(route => not walkers.any(pose => is_well_along(visit, pose.tourist, route, time)))
    if time == 0 or unseen.size < routes_left {
      tab.screenshot(photo)
      for pose in everyone {
        shows = time == 0 or walkers.has(pose)
        if shows or is_in_a_room(visit.castle, pose) {
          box = lens.show(figure_box(pose.feet))
          sightings.push(Sighting { tourist: pose.tourist, shows, photo, empty, box })
        }
      }
    }

    wait(200ms)
  }

  // The castle may shrink to make room for the question. In the last frames before that, everyone
  // is already indoors or on the bus.
  wait(Duration.from_ms(timing.whole_visit(visit) - clock(tab)) - 500ms)
  tab.set_frame_rate(60)
  wait(Duration.from_ms(timing.whole_visit(visit) - clock(tab)) - 250ms)
  while not poses(visit, clock(tab), false).is_empty() { wait(10ms) }
  retake(tab, visit.castle, lens, empty)
  tab.set_frame_rate(5)
  wait(1s)
  sightings
}

// If the page had scrolled between two photographs, every pixel would seem to show someone.
fn retake(tab: BrowserTab, castle: Castle, lens: Lens, photo: Str) {
  if Lens.measure(tab, castle) != lens { panic("the castle has moved") }
  tab.screenshot(photo)
}

fn is_well_along(visit: Visit, tourist: Int, route: Route, time: Int) -> Bool {
  :on_the_way(next) = visit.locate(tourist, time) else return false
  is_that_route = route == Route { a: next.from, b: next.to }
    or route == Route { a: next.to, b: next.from }
  is_that_route and time >= (next.starts + next.ends) / 2
}

// Those who are waiting their turn to leave a room, or have just reached it, are drawn under its
// roof.
fn is_in_a_room(castle: Castle, pose: Pose) -> Bool {
  castle.towers.any(tower => pose.feet.distance_to(layout.room(castle, tower)) < 60.0)
}

// Photographs the replay's start, when the rooms are empty, and its end, when the stragglers are
// there.
fn lift_the_roofs(tab: BrowserTab, visit: Visit, name: Str) -> List<Sighting> {
  type_keys(tab, "0 ".repeat(visit.castle.towers.size) + "enter")
  wait(2s)
  (photo, empty) = ("{name}-lifted", "{name}-lifted-empty")
  tab.type("Time", "0")
  lens = Lens.measure(tab, visit.castle)
  tab.screenshot(empty)
  tab.type("Time", "{timing.whole_visit(visit)}")
  retake(tab, visit.castle, lens, photo)

  poses(visit, timing.whole_visit(visit), true).map(pose => {
    box = lens.show(figure_box(pose.feet))
    Sighting { tourist: pose.tourist, shows: true, photo, empty, box }
  })
}
