import ./canvases { Painting }
import ./controls
import ./game
import ./harbor
import ./holding { TugArea }
import ./hud
import ./result { LegDialog, ResultDialog, TourDialog }
import ./toolbar { PauseDialog, Toolbar }

view Page() {
  <main
    class="light"
    class.moored={game.stage == :moored}
    on.keydown={controls.key_down(event)}
    on.keyup={holding.key_up(event)}
    on.mount={holding.listen_for_releases()}
  >
    <TugArea class="bay"><Painting subject={:bay}/></TugArea>
    if game.stage == :moored {
      <harbor.Title/>
      <harbor.CoursePicker/>
      <harbor.Lesson/>
    } else {
      <hud.Progress/>
      <hud.BathGauge/>
      <div class="panel chart"><Painting subject={:chart}/></div>
    }
    if game.stage != :arrived { <hud.HoldToPull/> }
    <Toolbar/>
    if game.is_paused { <PauseDialog/> }
    if game.shows_result {
      match game.tour {
        none => <ResultDialog score={game.voyage.score()}/>
        some(tour) if tour.is_finished() => <TourDialog tour={tour}/>
        some(tour) => <LegDialog tour={tour} score={game.voyage.score()}/>
      }
    }
  </main>
}
