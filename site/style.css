@import "stet/look";

@palette { color: #14708f }

:root {
  --ink: #173753;
  --cream: #fffaf0;
  --yellow: #ffc93c;
  --red: #cf3324;
  --edge: clamp(8px, 2.2vmin, 20px);
  --radius: 12px;
  --font-heading: "Cooper Black", "Bookman Old Style", Georgia, serif;
}

main {
  position: fixed;
  inset: 0;
  overflow: hidden;
  color: var(--ink);
  -webkit-user-select: none;
  user-select: none;
  -webkit-tap-highlight-color: transparent;
}

canvas { display: block }

.bay, .tug { touch-action: none; cursor: pointer }
.bay, #bay { width: 100%; height: 100% }

.panel {
  position: absolute;
  border-radius: 18px;
  background: var(--cream);
  box-shadow: 0 4px 0 #0b2a4433;
}

/* A press on a readout goes through to the bay. */
.figures { display: flex; gap: 18px; margin: 0; pointer-events: none }
.figures > div { display: block }
.figures dt { font-size: 0.7rem; font-weight: 600; letter-spacing: 0.06em; text-transform: uppercase }
.figures dd { margin: 0; font-size: 1.35rem; font-weight: 800; line-height: 1.1; font-variant-numeric: tabular-nums; white-space: nowrap }

.progress { top: var(--edge); left: var(--edge); padding: 8px 16px }
.progress dd { min-width: 3.1em }

.tug { position: absolute; right: var(--edge); bottom: calc(var(--edge) + 4px) }

.tug button {
  display: grid;
  place-content: center;
  gap: 2px;
  width: 210px;
  height: 96px;
  border-radius: 26px;
  background: var(--cream);
  box-shadow: 0 6px 0 #0b2a4455;
  color: var(--ink);
  text-align: center;
  touch-action: none;
}

.tug strong { font-size: 1.3rem; font-weight: 800 }
.tug .cue-risky { background: var(--red); color: white }
.tug .cue-pulling { background: var(--yellow); box-shadow: 0 1px 0 #0b2a4455; translate: 0 5px }

.gauge { left: var(--edge); bottom: calc(var(--edge) + 2px); width: clamp(170px, 40vmin, 380px); overflow: hidden; pointer-events: none }
.gauge .figures { justify-content: space-evenly; gap: 0; padding-bottom: 8px; text-align: center }
#cutaway { width: 100%; aspect-ratio: 300 / 160 }
