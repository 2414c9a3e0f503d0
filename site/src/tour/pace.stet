// How fast the visit is played, and the stars that a perfect count earns at that speed.
pub table Pace | title: Str | speed: F64 | stars: Int {
  stroll       | "Stroll"   | 1.0        | 1
  brisk        | "Brisk"    | 1.35       | 2
  dash         | "Dash"     | 1.7        | 3
}
