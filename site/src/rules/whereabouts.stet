// Where a tourist is at some time. The picture is drawn from this.
import ./crossing { Crossing, most_crossings }
import ./place { Place }

pub type Whereabouts = at(Place) | on_the_way(Crossing)

// The crossings are in the order that they start.
pub fn whereabouts(crossings: [Crossing], tourist: Int, time: Int) -> Whereabouts {
  latest = crossings.last_where(crossing => crossing.starts <= time and crossing.has(tourist))
    else return :at(:lawn)
  if time < latest.ends { :on_the_way(latest) } else { :at(latest.to) }
}

// A crossing that's added changes nothing before it starts, and nothing for anyone outside its
// party.
pub proof fn after_adding(crossings: [Crossing], added: Crossing) {
  require crossings.size < most_crossings
  claim every tourist: Int {
    every time: Int {
      whereabouts(crossings + [added], tourist, time)
        == if time < added.starts or not added.has(tourist) {
          whereabouts(crossings, tourist, time)
        } else if time < added.ends {
          :on_the_way(added)
        } else {
          :at(added.to)
        }
    }
  }
}
