// How to play, as the first screen's lesson and in full.
import widgets/shortcuts
import ./controls
import ./rules/attempt { rewind_seconds }
import ./rules/score { points_per_cup, points_per_second, warm_seconds }
import ./rules/tour { tour_marks }

view HowToPlay() {
  <ul class="how-to">
    <li><b>"Hold"</b>" Space or the screen to be pulled toward the kite."</li>
    <li><b>"Steer"</b>" by letting go while the kite is on the wrong side."</li>
    <li><b>"Wait"</b>" while the arrows are red crosses, or you’ll spill."</li>
  </ul>
}

// The style sheet shows the brief list in a narrow window, and the whole one otherwise.
pub view Lesson() {
  <section class="panel lesson" aria-label="How to play">
    <HowToPlay/>
    <ul class="how-to brief">
      <li><b>"Hold"</b>" to head for the kite."</li>
      <li><b>"Steer"</b>" by letting go."</li>
      <li><b>"Wait"</b>" at red crosses."</li>
    </ul>
  </section>
}

pub view Help() {
  <HowToPlay/>
  <p>
    "The kite pulls hardest when it’s straight ahead. Each tug throws the water toward your head, "
    "so a tug calms water that’s running toward the taps. Bumping a shore sloshes it too. "
    "Watch for shores yourself, even when it’s “Safe to tug”."
  </p>
  <p>"“Too late, it’ll spill” means that you’ll lose some water whether you tug or wait."</p>
  <p>
    "Once in each try you can rewind {rewind_seconds} seconds, with Z or by pausing, and it "
    "costs no points. It needs more than that on the clock, and it’s too late at the beach. "
    "On the Grand Tour, you can’t rewind past a spill."
  </p>
  <p>
    "You score {points_per_cup} points for each cup you arrive with, and {points_per_second} for "
    "each second to spare before the bath goes cold at {warm_seconds} seconds."
  </p>
  <p>
    "The Grand Tour is all five crossings on one bath. Each leg is scored on the cups that reach "
    "its beach, so an early spill costs again and again. Finishing wins a duck, a total of "
    "{tour_marks.two_ducks.with_commas()} wins two, and "
    "{tour_marks.three_ducks.with_commas()} wins three. After the first leg your tour is kept, and "
    "starting over or leaving gives back the time, but never the water."
  </p>
  <shortcuts.Sheet commands={controls.commands}/>
}
