// The stars that the player has earned, which are saved in their browser.
import json { Json }
import ./week { Day }

pub const most_stars = 3

pub type Stars = Int where 0 <= it <= most_stars

pub type Progress { best_by_day: Map<Text, Stars> = Map() }
pub Progress is Json

pub fn Progress.new() -> Progress { Progress {} }
pub fn Progress.stars(self, day: Day) -> Stars { @best_by_day.get(day.name) else 0 }
pub fn Progress.total(self) -> Int { Day.all.sum(day => Int(@stars(day))) }
pub fn Progress.first_unwon(self) -> Day? { Day.all.first_where(day => @stars(day) == 0) }

pub fn Progress.record(edit self, day: Day, earned: Stars) {
  claim @stars(day) == max(old @stars(day), earned)
  claim every other: Day { other == day or @stars(other) == old @stars(other) }

  @best_by_day[day.name] = max(@stars(day), earned)
}
