import ./game
import ./rules/standings { standings }

pub view Scoreboard() {
  <ol class="scoreboard" aria-label="Eyes claimed">
    for row in standings(game.latest.finders) {
      <li style.color={row.racer.color}>
        <span>{row.racer.label}</span>
        <span class="pips" aria-hidden="true">
          for _ in 0..row.eyes { <i></i> }
        </span>
        <b>"{row.eyes}"</b>
      </li>
    }
  </ol>
}
