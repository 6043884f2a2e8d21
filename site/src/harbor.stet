// What's shown while the tub is moored: the title and the choice of course.
//
// Its buttons are plain ones, which take only a lone finger. `Button` is for a tap while another
// finger holds the line, and none does here, since the first tug takes this screen away.
import widgets/dialog
import widgets/tabs
import ./controls
import ./ducks { Ducks }
import ./game
import ./rules/courses { Course, describe }
import ./rules/tour { Tour, leg_title }
import ./saved
import ./touring

pub view Title() {
  <hgroup class="title">
    <h1>"Bathtub Across the Bay"</h1>
    <p>"Get there quickly, and bring the bath with you."</p>
  </hgroup>
}

type Choice = crossing(Course) | grand_tour

const choices: List<Choice> =
  Course.all.map(course => Choice.crossing(course)) + [Choice.grand_tour]

pub view CoursePicker() {
  live chosen: Choice = if game.outing is :crossing(course) {
    :crossing(course)
  } else {
    :grand_tour
  }

  <section class="panel courses" aria-label="Choose a crossing">
    <tabs.Tabs
      id="courses"
      aria-label="Crossings"
      items={choices}
      selected={@chosen}
      on.select={
        if value is :crossing(course) { game.moor_at(course) } else { game.moor_on_tour() }
      }
    >
      view label(choice) {
        if choice is :crossing(course) {
          "{Int(course) + 1}"<span class="sr-only">" {course.title} "</span>
          <Ducks count={saved.logbook.personal_best(course).ducks()}/>
        } else {
          <span class="sr-only">"Grand "</span><span class="word">"Tour"</span>
          <Ducks count={saved.best_tour.personal_best().ducks()}/>
        }
      }
    </tabs.Tabs>
    <tabs.Panel id="courses">
      if game.outing is :leg(_, tour) { <AboutTour tour={tour}/> } else { <AboutCourse/> }
    </tabs.Panel>
  </section>
}

view AboutCourse() {
  <h2 class="choice-name">{game.course.title}</h2>
  <p class="blurb">{describe(game.course)}</p>
  <BestToBeat/>
}

view AboutTour(tour: Tour) {
  <div class="tour">
    <h2 class="choice-name">"Grand Tour"</h2>
    <p class="leg"><b>{leg_title(game.course)}</b><span>": {game.course.title}"</span></p>
    <p class="standing">
      if tour.has_begun() {
        "{tour.cups} cups left. Total {tour.total().with_commas()}."
      } else {
        "Five crossings on one bath."
      }
    </p>
    <BestToBeat/>
    // The key withdraws the question if another tab changes the tour.
    if tour.has_begun() { <NewTour key={(tour.legs.size, tour.cups)} tour={tour}/> }
  </div>
}

view NewTour(tour: Tour) {
  var is_asking = false

  <button
    class="new-tour"
    on.click={@is_asking = true}
    on.keydown.enter={controls.ignore_held_key(event)}
  >
    "New tour"
  </button>
  if @is_asking {
    <dialog.AlertDialog
      aria-label="Give up this tour?"
      on.close={@is_asking = false}
      on.keydown={controls.ignore_held_key(event)}
    >
      <h2>"Give up this tour?"</h2>
      <p>
        "You’ll lose its {tour.total().with_commas()} points, and begin again with a full bath."
      </p>
      <footer>
        <button autofocus on.click={@is_asking = false}>"Keep sailing"</button>
        <button class="danger" on.click={touring.give_up(tour)}>"Give up"</button>
      </footer>
    </dialog.AlertDialog>
  }
}

view BestToBeat() {
  <p class="best">
    if game.personal_best.points is some(best) { "Best {best.with_commas()}. " }
    <span>{game.personal_best.next_goal()}</span>
  </p>
}
