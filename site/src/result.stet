// The dialog that adds up a finished crossing.
import widgets/dialog
import ./controls
import ./ducks { Ducks, next_goal }
import ./game
import ./rules/bath { Cups }
import ./rules/score { Score, clock_text }
import ./saved

table verdict(cups_spilled: Cups) -> Str {
  0        => "Not a drop spilled!"
  1..=50   => "Barely a splash!"
  51..=150 => "Ashore, and still soapy"
  else     => "The bay has had a lovely bath"
}

pub view ResultDialog(score: Score) {
  <dialog.AlertDialog
    class="result"
    aria-label="Your crossing"
    on.close={game.start_over()}
    on.keydown={controls.key_down_in_dialog(event)}
  >
    <Ducks count={game.course.ducks_for(score)}/>
    // The focus starts here, so that one tug too many doesn't press a button.
    <h2 tabindex="-1" autofocus>{verdict(game.voyage.bath.spilled)}</h2>
    <dl class="sum">
      <Row label="Across in {clock_text(score.ticks)}" points={score.time_points()}/>
      <Row
        label="{score.cups} cups left, {game.voyage.bath.spilled} spilled"
        points={score.bath_points()}
      />
      <Row label="Score" points={score.points()}/>
    </dl>
    <p>
      if game.is_new_best {
        <b>"That’s your best yet. "</b>
      } else if saved.logbook.best(game.course) is some(best) {
        "Your best is {best.score.points().with_commas()}. "
      }
      <span>{next_goal(game.course)}</span>
    </p>
    <footer>
      <button on.click={game.start_over()}>"Run another bath"</button>
      if game.course.next() is some(next) {
        <button class="primary" on.click={game.moor_at(next)}>"Next crossing"</button>
      }
    </footer>
  </dialog.AlertDialog>
}

view Row(label: Str, points: Int) {
  <div><dt>{label}</dt><dd>{points.with_commas()}</dd></div>
}
