@import "stet/look";

@palette { color: #14708f }

:root {
  --ink: #173753;
  --cream: #fffaf0;
  --yellow: #ffc93c;
  --red: #cf3324;
  --edge: clamp(8px, 2.2vmin, 20px);
  --radius: 12px;
  --font-size: 15px;
  --font-heading: "Cooper Black", "Bookman Old Style", Georgia, serif;
}

main {
  position: fixed;
  inset: 0;
  overflow: hidden;
  color: var(--ink);
  -webkit-user-select: none;
  user-select: none;
  -webkit-tap-highlight-color: transparent;
}

canvas { display: block }

/* Touch */

/* A finger on the bay is a tug, so nobody could pinch their way back from a zoom. Fingers only
   scroll the dialogs. index.html fixes the scale too, since a phone keeps a zoom through a reload. */
html, .bay, .tug, .tug button { touch-action: none }
dialog { touch-action: pan-y }

/* A finger beside the pause dialog holds the line, and would lose it if it began a scroll. It goes by
   the dialog's own touch-action, so only the help inside it may scroll. */
.pause { touch-action: none }
.help { touch-action: pan-y }

/* The bay, and the panels over it */

.bay, .tug { cursor: pointer }
.bay, #bay { width: 100%; height: 100% }

.panel {
  position: absolute;
  border-radius: 18px;
  background: var(--cream);
  box-shadow: 0 4px 0 #0b2a4433;
}

/* A press on a readout goes through to the bay. */
.figures { display: flex; gap: 18px; margin: 0; pointer-events: none }
.figures > div { display: block }
.figures dt { font-size: 0.7rem; font-weight: 600; letter-spacing: 0.06em; text-transform: uppercase }
.figures dd { margin: 0; font-size: 1.35rem; font-weight: 800; line-height: 1.1; font-variant-numeric: tabular-nums; white-space: nowrap }

.progress { top: var(--edge); left: var(--edge); padding: 8px 16px }
.progress dd { min-width: 3.1em }

.tug { position: absolute; right: var(--edge); bottom: calc(var(--edge) + 4px) }

.tug button {
  display: grid;
  place-content: center;
  gap: 2px;
  width: 210px;
  height: 96px;
  border: 4px solid var(--yellow);
  border-radius: 26px;
  background: var(--cream);
  box-shadow: 0 6px 0 #0b2a4455;
  color: var(--ink);
  line-height: 1.2;
  text-align: center;
}

.tug strong { font-size: 1.3rem; font-weight: 800 }
.tug .cue-warning { border-color: white; background: var(--red); color: white }
.tug .cue-pulling { background: var(--yellow); box-shadow: 0 1px 0 #0b2a4455; translate: 0 5px }

.gauge { left: var(--edge); bottom: calc(var(--edge) + 2px); width: clamp(170px, 40vmin, 380px); overflow: hidden; pointer-events: none }
.gauge .figures { justify-content: space-evenly; gap: 0; padding-bottom: 8px; text-align: center }
.gauge .leg { margin: 0; background: var(--ink); color: var(--cream); font-size: 0.8rem; font-weight: 700; line-height: 1.3; text-align: center }

/* The chart starts at the horizon, since the kite has the whole sky. */
.chart { top: 31%; right: var(--edge); padding: 4px; border-radius: 14px; pointer-events: none }
#chart { width: clamp(40px, 8vmin, 80px); height: min(40vmin, 400px); border-radius: 10px }
#cutaway { width: 100%; aspect-ratio: 300 / 160 }

/* The first screen */

.title {
  position: absolute;
  top: var(--edge);
  left: 50%;
  width: max-content;
  translate: -50%;
  text-align: center;
  pointer-events: none;
}

.title h1 {
  color: var(--cream);
  font-size: clamp(1.3rem, min(7vh, 5vw), 4.5rem);
  font-weight: 800;
  letter-spacing: 0.01em;
  line-height: 1.05;
  paint-order: stroke;
  -webkit-text-stroke: 0.17em var(--ink);
  filter: drop-shadow(0 0.06em 0 var(--ink));
}

.title p {
  width: fit-content;
  margin: 6px auto 0;
  padding: 1px 12px;
  border-radius: 99px;
  background: var(--ink);
  color: var(--cream);
}

.how-to { display: grid; gap: 6px; padding: 0; list-style: none; line-height: 1.35 }
.how-to li { margin: 0 }
.how-to b { color: var(--red) }

.lesson .how-to { margin: 0 }
.lesson .brief { display: none }
.lesson { right: var(--edge); bottom: calc(var(--edge) + 116px); width: min(280px, 33%); padding: 14px 18px; pointer-events: none }

.courses { left: var(--edge); bottom: calc(var(--edge) + 2px); width: min(330px, 35%); padding: 14px 16px; container-type: inline-size }
.courses [role="tablist"] { display: grid; grid-auto-columns: 1fr; grid-auto-flow: column; gap: 4px; margin: 0; border: 0; box-shadow: none; overflow: visible }
.courses [role="tabpanel"] { margin: 0; padding: 10px 0 0 }
.choice-name { font-size: 1.35rem; font-weight: 800 }
.courses p { margin: 2px 0 0 }
.courses .best { margin-top: 6px; font-size: 0.85rem; font-weight: 700 }
.blurb { min-height: 2lh }

.courses [role="tab"] {
  display: grid;
  grid-template-columns: 100%;
  place-items: center;
  gap: 0;
  min-width: 0;
  min-height: 46px;
  padding: 3px 0;
  border: 0;
  border-radius: 10px;
  background: #17375314;
  box-shadow: none;
  color: var(--ink);
  font-size: 1.05rem;
  font-weight: 800;
}

.courses .word { font-size: 0.85em; line-height: 1lh }
.courses [role="tab"][aria-selected="true"] { background: var(--ink); color: var(--cream) }

/* The ducks shrink to fit a narrow button. */
.courses .ducks { width: 92%; gap: min(0.15em, 4%); font-size: 0.9rem }

/* In one row, they'd be under 10 pixels wide. */
@container (max-width: 240px) {
  .courses [role="tablist"] { grid-template-columns: repeat(3, 1fr); grid-auto-flow: row }
  .courses [role="tab"] { min-height: 34px; padding: 2px 0; font-size: 0.95rem; line-height: 1.1 }
}

/* The tour's panel on the first screen, at every size */

.tour { display: grid; grid-template: "title again" "leg leg" "standing standing" "best best" / 1fr auto; align-items: center }
.tour > h2 { grid-area: title; margin: 0; white-space: nowrap }
.tour .leg { grid-area: leg }
.tour .standing { grid-area: standing }
.tour .best { grid-area: best }
.new-tour { grid-area: again; height: 30px; min-height: 0; padding: 0 8px; font-size: 0.8rem }

/* A narrow panel has no room for "New tour" beside the title. */
@container (max-width: 240px) {
  .tour { grid-template: "title" "leg" "standing" "best" "again" / 1fr }
  .new-tour { margin-top: 3px }
}

/* Upright, it takes only three short lines, or it would cover the tub. */
@media (orientation: portrait) and (max-width: 700px) {
  .tour { grid-template: "title leg again" "standing standing again" "best best best" / auto 1fr auto; column-gap: 6px }
}

/* The narrowest windows leave out the course's name, to keep the leg to one line. */
@media (max-width: 359px) {
  .tour .leg span { display: none }
}

/* On a small screen it has more to say than a course does, so its text is smaller still. */
@media (max-width: 700px), (max-height: 520px) {
  .courses .tour > h2 { font-size: 0.95rem; line-height: 1.2 }
  .courses .tour > p { margin: 0; font-size: 0.75rem; line-height: 1.25 }
}

/* The toolbar and the dialogs */

.toolbar { top: var(--edge); right: var(--edge); display: flex; padding: 4px }
.toolbar button { width: 40px; height: 40px; border-radius: 14px; color: var(--ink) }
.toolbar svg { width: 20px; height: 20px }

dialog { width: min(26rem, 100vw - 24px); border: 0; border-radius: 24px; background: var(--cream); color: var(--ink) }
dialog::backdrop { background: #0b2a4422; backdrop-filter: none }
dialog h2 { font-size: 1.7rem; font-weight: 800 }
dialog p { color: inherit }

/* The help fills the dialog and does the scrolling, for the sake of the touch rules above. */
.pause { display: flex; flex-direction: column; padding: 0; overflow: hidden }
.help { padding: 24px; overflow: auto; overscroll-behavior: contain }
.help > :is(h2, p) { margin-bottom: 16px }
.help footer { flex-wrap: wrap; margin-top: 24px }

/* The buttons stay in view, so giving one the focus doesn't scroll a long dialog to its end. */
dialog footer {
  position: sticky;
  bottom: 0;
  display: flex;
  gap: 8px;
  background: var(--cream);
  box-shadow: 0 16px 0 24px var(--cream);
}

dialog footer button { flex: 1; min-height: 44px }

/* It has a row to itself, so the other buttons don't move when it's offered. */
dialog footer .rewind { flex-basis: 100% }

/* The result */

.ducks { display: flex; justify-content: center; gap: 0.15em }
.ducks svg { width: 1em; fill: #8a9bab66 }
.ducks .won { fill: #f9b916 }
.ducks .won .beak { fill: #f07c22 }
.ducks .won .eye { fill: var(--ink) }

.result { margin-top: max(8px, 40vh - 200px); text-align: center }
.result h2 { outline: none }
.result .ducks { font-size: clamp(2rem, 9vh, 4rem) }

.sum { display: grid; grid-template-columns: 1fr; gap: 4px }
.sum > div { display: flex; align-items: baseline; justify-content: space-between; font-variant-numeric: tabular-nums }
.sum dt { color: inherit; font: inherit }
.sum dd { font-weight: 800 }

/* A thin line goes above a leg's own score, and a thick one above the total. */
.sum > .subtotal { padding-top: 4px; border-top: 1px solid }
.sum > :last-child { padding-top: 4px; border-top: 2px solid; font-size: 1.4rem; font-weight: 800 }

.legs { --row-background: var(--cream); flex: none; border: 0; background: none; font-size: 0.9rem }
.legs :is(th, td) { height: auto; padding: 2px 0; border: 0; background: none; color: inherit; font-size: inherit }

@media (prefers-reduced-motion: no-preference) {
  .result .won { animation: bob-up 0.5s 0.2s backwards cubic-bezier(0.3, 1.8, 0.6, 1) }
  .result .won:nth-child(2) { animation-delay: 0.45s }
  .result .won:nth-child(3) { animation-delay: 0.7s }
}

@keyframes bob-up { from { scale: 0; rotate: -30deg } }

/* Small screens */

@media (orientation: portrait) and (max-width: 700px) {
  .title { top: calc(var(--edge) + 4px); left: var(--edge); width: calc(100% - 2 * var(--edge) - 92px); translate: none; text-align: left }
  .title p { display: none }
  .title h1 { padding-left: 6px; font-size: 1.4rem }
  .progress { gap: 8px; padding: 4px 12px }
  main { --gauge-width: min(54%, 40vh) }
  .gauge { width: var(--gauge-width) }
  .chart { top: auto; bottom: calc(var(--edge) + 144px) }
  #chart { height: 17vh }
  .tug { left: calc(var(--gauge-width) + 2 * var(--edge)) }
  .tug button { width: 100%; height: 130px }
  .tug strong { font-size: 1.1rem }

  /* The lesson shares the button's row, which leaves the sky and the way ahead clear. */
  .moored { --lesson-width: 64% }
  .moored .tug { left: calc(var(--lesson-width) + 2 * var(--edge)) }
  .moored .tug button { height: 56px; border-radius: 18px }
  .courses { right: var(--edge); bottom: calc(var(--edge) + 72px); width: auto; padding: 8px 10px }
  .courses [role="tab"] { min-height: 42px; padding: 2px 0; line-height: 1.3 }
  .lesson { bottom: calc(var(--edge) + 2px); left: var(--edge); width: var(--lesson-width); padding: 4px 10px; border-radius: 12px }
  .lesson .how-to { line-height: 1.25 }
}

@media (orientation: landscape) and (max-height: 520px) {
  .progress { gap: 8px; padding: 1px 14px }
  .toolbar { padding: 0 }

  /* A touch screen's taller buttons would reach the kite. */
  .toolbar button { min-height: 0 }

  .courses { width: 36%; padding: 8px 10px }
  .lesson { bottom: calc(var(--edge) + 78px); width: 32%; padding: 8px 12px }
  .tug button { width: 170px; height: 62px; border-radius: 18px }
  .result { padding-block: 10px }
  .result > * { margin-block: 0 }
  .result footer { margin-top: 8px }
}

@media (max-width: 600px) {
  .moored { --lesson-width: 54% }
  .lesson .how-to { display: none }
  .lesson .brief { display: grid }
}

/* A whole tour's result has to be tighter to fit. */
@media (max-width: 600px), (max-height: 600px) {
  .result:has(.legs) { gap: 0; padding: 8px 16px 12px; font-size: 0.85rem; line-height: 1.25 }
  .result:has(.legs) > * { margin-block: clamp(0px, 5vh - 16px, 10px) 0 }
  .result:has(.legs) footer { margin-top: 8px }
  .result:has(.legs) :is(h2, .sum > div) { font-size: 1.2rem }
  .legs { font-size: 0.8rem }
  .legs :is(th, td) { padding-block: 1px }
}

/* There's only room for the title's first line above the kite. */
@media (max-height: 600px) {
  .title p { display: none }
}

@media (max-width: 700px), (max-height: 520px) {
  .blurb { display: none }
  .choice-name { font-size: 1.1rem }
  .courses [role="tabpanel"] { padding-top: 4px }
  .courses .best { margin: 0; font-size: 0.8rem }
  .lesson .how-to { gap: 2px; font-size: 0.78rem }
  .figures dd { font-size: 1.15rem }
}
