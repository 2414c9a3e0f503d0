// The places where a tourist can be. A castle with fewer than four towers has the first of them.
pub table Place | title: Str {
  lawn          | "Lawn"
  rose          | "Rose"
  sun           | "Sun"
  fern          | "Fern"
  moon          | "Moon"
}

pub fn Place.is_tower(self) -> Bool { self != :lawn }
