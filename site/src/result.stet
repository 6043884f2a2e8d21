// The dialogs that add up a finished crossing, leg or tour.
import fields { Fields }
import extra/data_table
import widgets/dialog
import ./button { Button }
import ./controls
import ./ducks { Ducks }
import ./game
import ./rules/bath { Cups }
import ./rules/courses { Course }
import ./rules/score { Score, clock_text }
import ./rules/tour { Tour, leg_title }

table verdict(cups_spilled: Cups) -> Str {
  0        => "Not a drop spilled!"
  1..=50   => "Barely a splash!"
  51..=150 => "Ashore, and still soapy"
  else     => "The bay has had a lovely bath"
}

pub view ResultDialog(score: Score) {
  <Result label="Your crossing">
    <Ducks count={game.course.ducks_for(score)}/>
    <Heading words={verdict(game.voyage.bath.spilled)}/>
    <dl class="sum">
      <ScoreRows score={score} spilled={game.voyage.bath.spilled}/>
      <Row label="Score" points={score.points()}/>
    </dl>
    <ComparedWithBest/>
    <footer>
      <Button on.press={game.start_over()}>"Run another bath"</Button>
      <Button class="primary" on.press={moor_at_next_crossing()}>"Next crossing"</Button>
    </footer>
  </Result>
}

fn moor_at_next_crossing() {
  if game.course.next() is some(next) { game.moor_at(next) } else { game.moor_on_tour() }
}

pub view LegDialog(tour: Tour, score: Score) {
  live spilled = tour.spilled_on(Int(game.course))

  <Result label="Your leg">
    <Heading words={verdict(@spilled)}/>
    <dl class="sum">
      <ScoreRows score={score} spilled={@spilled}/>
      <Row class="subtotal" label={leg_title(game.course)} points={score.points()}/>
      <Row label="Total so far" points={tour.total()}/>
    </dl>
    <footer><Button class="primary" on.press={game.moor_on_tour()}>"Next leg"</Button></footer>
  </Result>
}

pub data LegRow { title: Text, time: Text, spilled: Int, points: Text }
pub LegRow is Fields

fn leg_rows(tour: Tour) -> List<LegRow> {
  List.filled_by(tour.legs.size, leg => LegRow {
    title: Course.all[leg].title,
    time: clock_text(tour.legs[leg].score.ticks),
    spilled: tour.spilled_on(leg),
    points: tour.legs[leg].score.points().with_commas(),
  })
}

pub view TourDialog(tour: Tour) {
  live columns = [
    data_table.column("title", "Leg", sortable: false),
    data_table.column("time", "Time", sortable: false, numeric: true),
    data_table.column("spilled", "Spilled", sortable: false),
    data_table.column("points", "Points", sortable: false, numeric: true),
  ]
  live legs = data_table.table(leg_rows(tour), row => row.title, @columns)

  <Result label="Your tour">
    <Ducks count={tour.ducks()}/>
    <Heading words="Home with {tour.cups} cups!"/>
    <data_table.Table table={@legs} label="The legs" cards={false} class="legs"/>
    <dl class="sum"><Row label="Total" points={tour.total()}/></dl>
    <ComparedWithBest/>
    <footer><Button class="primary" on.press={game.moor_on_tour()}>"Another tour"</Button></footer>
  </Result>
}

view Result(label: Str, children: view()) {
  <dialog.AlertDialog
    class="result"
    aria-label={label}
    on.close={game.start_over()}
    on.keydown={controls.key_down_in_dialog(event)}
  >
    children()
  </dialog.AlertDialog>
}

// The focus starts here, so that one tug too many doesn't press a button.
view Heading(words: Str) {
  <h2 tabindex="-1" autofocus>{words}</h2>
}

view ScoreRows(score: Score, spilled: Cups) {
  <Row label="Across in {clock_text(score.ticks)}" points={score.time_points()}/>
  <Row label="{score.cups} cups left, {spilled} spilled" points={score.bath_points()}/>
}

view Row(label: Str, points: Int, ...div) {
  <div ...><dt>{label}</dt><dd>{points.with_commas()}</dd></div>
}

view ComparedWithBest() {
  <p>
    if game.is_new_best {
      <b>"That’s your best yet. "</b>
    } else if game.personal_best.points is some(best) {
      "Your best is {best.with_commas()}. "
    }
    <span>{game.personal_best.next_goal()}</span>
  </p>
}
