import ./rules/goals { most_ducks }

// A row of rubber ducks, with those that have been won in color.
pub view Ducks(count: Int) {
  <span class="ducks" role="img" aria-label="{count} of {most_ducks} ducks">
    for i in 0..most_ducks {
      <svg viewBox="0 0 28 22" class.won={i < count}>
        <ellipse class="beak" cx="23.5" cy="7.5" rx="4" ry="1.8"/>
        <path d="M1 8q4 4 11 3a6 6 0 1 1 8 0c6 5 1 10-8 10S1 15 1 8z"/>
        <circle class="eye" cx="18" cy="5.5" r="1"/>
      </svg>
    }
  </span>
}
