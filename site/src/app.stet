import ./canvases { Painting }
import ./controls
import ./game
import ./harbor
import ./help
import ./holding { TugArea }
import ./hud
import ./pause { PauseDialog }
import ./result { LegDialog, ResultDialog, TourDialog }
import ./toolbar { Toolbar }

view Page() {
  <main
    class="light"
    class.moored={game.stage == :moored}
    on.keydown={controls.key_down(event)}
    on.keyup={holding.key_up(event)}
    on.mount={holding.listen_for_releases()}
  >
    <TugArea class="bay"><Painting subject={:bay}/></TugArea>
    if game.stage == :moored {
      <harbor.Title/>
      <harbor.CoursePicker/>
      <help.Lesson/>
    } else {
      <hud.Progress/>
      <hud.BathGauge/>
      <div class="panel chart"><Painting subject={:chart}/></div>
    }
    if game.stage != :arrived { <hud.HoldToPull/> }
    <Toolbar/>
    if pause.is_on { <PauseDialog/> }
    if game.shows_result {
      match game.outing {
        :crossing(_) => <ResultDialog score={game.voyage.score()}/>
        :leg(_, tour) if tour.is_finished() => <TourDialog tour={tour}/>
        :leg(_, tour) => <LegDialog tour={tour} score={game.voyage.score()}/>
      }
    }
  </main>
}
