// What's shown over the bay during a crossing.
import ./canvases { Painting }
import ./game
import ./holding { TugButton }
import ./rules/score { clock_text }
import ./rules/tour { leg_title }
import ./rules/voyage { Cue }
import ./saved

pub view Progress() {
  <dl class="panel figures progress">
    <div><dt>"Time"</dt><dd id="time">{clock_text(game.voyage.ticks)}</dd></div>
    <div><dt>"To go"</dt><dd id="to-go">"{game.voyage.meters_to_go()} m"</dd></div>
  </dl>
}

pub view BathGauge() {
  <section class="panel gauge" aria-label="The bath">
    if game.outing is :leg(_, _) {
      <p class="leg">
        {leg_title(game.course)}
        if saved.is_tour_unsaved { " (not saved)" }
      </p>
    }
    <Painting subject={:cutaway}/>
    <dl class="figures">
      <div><dt>"Cups left"</dt><dd id="remaining">{game.voyage.bath.remaining}</dd></div>
      <div><dt>"Spilled"</dt><dd id="spilled">{game.voyage.bath.spilled}</dd></div>
    </dl>
    if game.ghost?.cups() is some(cups) {
      <span class="sr-only" id="ghost">"The best tour’s tub has {cups} cups."</span>
    }
  </section>
}

table advice(cue: Cue) -> Str {
  :ready    => "Safe to tug"
  :risky    => "Wait, it’ll spill"
  :too_late => "Too late, it’ll spill"
  :pulling  => "Pulling"
}

pub view HoldToPull() {
  <TugButton
    class="plain"
    class.cue-warning={game.cue.is_warning()}
    class.cue-pulling={game.cue == :pulling}
  >
    <strong>"Hold to pull"</strong>
    <span id="advice">{advice(game.cue)}</span>
  </TugButton>
}
