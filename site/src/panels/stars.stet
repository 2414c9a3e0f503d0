import ../tour/progress { most_stars }

// A row of stars, with as many filled in as were earned.
pub view StarRow(earned: Int) {
  <span class="stars" role="img" aria-label={earned.with_noun("star", "stars")}>
    {"★".repeat(earned)}
    <span class="unearned">{"☆".repeat(most_stars - earned)}</span>
  </span>
}
