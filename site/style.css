@import "stet/look";

@palette { color: #2f6b45; gray: warm }

:root {
  --paper: #fdf7e8;
  --ink: #33291f;
  --faint-ink: #6e6250;
  --rule: #e6dbc0;
  --radius: 12px;
  --font-sans: ui-rounded, "Trebuchet MS", system-ui, sans-serif;
  --font-heading: Georgia, "Times New Roman", serif;
}

body { background: var(--paper); color: var(--ink); }

h1, h2 { font-family: var(--font-heading); font-style: italic; }

.game {
  --puzzle-height: 0rem;
  --pick-height: 1.5rem;
  display: grid;
  grid-template:
    "bar bar" auto
    "stage puzzle" auto
    "stage roster" minmax(0, 1fr)
    "pick roster" auto
    "coach roster" auto
    "tools roster" auto
    / minmax(0, 1fr) 20.5rem;
  height: 100dvh;
  background: var(--paper);
}

.game.puzzling { --puzzle-height: 2.6rem; }

.stage { grid-area: stage; position: relative; background: #8fbd72; }
.stage > canvas, .daylight { position: absolute; inset: 0; width: 100%; height: 100%; }
.daylight-morning { background: linear-gradient(120deg, rgb(255 244 214 / 0.25), transparent 80%); }
.daylight-evening { background: linear-gradient(300deg, rgb(255 190 70 / 0.22), transparent 80%); }
#park { touch-action: none; user-select: none; }
#park.aiming { cursor: pointer; }

/* A puzzle opens paused, so this keeps to a corner, clear of the owners. */
.paused {
  position: absolute;
  top: 3px;
  right: 3px;
  display: grid;
  gap: 0;
  justify-items: center;
  padding: 0.15rem 0.28rem;
  border-radius: 0.6rem;
  background: var(--ink);
  color: var(--paper);
  font-size: 0.72rem;
  line-height: 1.15;
}

.paused:hover { background: #27533a; }
.paused small { color: inherit; font-size: inherit; }
.paused b { display: flex; align-items: center; gap: 0.15rem; }

dialog { background: var(--paper); color: var(--ink); }
dialog :is(footer button, .outing, .puzzle):not(.primary) {
  background: #f0e6cb;

  &:hover { background: var(--rule); }
}

dialog footer { display: flex; flex-wrap: wrap; justify-content: end; gap: 0.5rem; }
dialog.gallery { width: min(94vw, max(20rem, (100dvh - 10rem) * 1.44)); max-width: none; }
dialog.menu { width: min(25rem, 100vw); max-width: none; }
.demo dialog::backdrop { background: none; backdrop-filter: none; }
.game.demo { grid-template-columns: minmax(0, 1fr) 25rem; }
#drawing { display: block; width: 100%; height: auto; }

/* On a small screen the park and its tools fill the window, and the lists are below them. */
@media (max-width: 860px), (max-height: 520px) {
  .game {
    --pick-height: 1.875rem;
    grid-template:
      "bar" 3rem
      "puzzle"
      "stage" calc(100svh - 10.4rem - var(--puzzle-height) - var(--pick-height))
      "pick" var(--pick-height)
      "coach"
      "tools"
      "roster"
      / minmax(0, 1fr);
    height: auto;
  }

  .game.demo { grid-template: "bar bar" 3rem "stage ." calc(100svh - 3rem) / minmax(0, 1fr) 25rem; }
}

/* On a phone held sideways, the park has the whole height, and all the rest is beside it. */
@media (max-height: 520px) and (min-aspect-ratio: 3 / 2) {
  .game:not(.demo) {
    grid-template:
      "bar bar" 3rem
      "stage puzzle" auto
      "stage pick" var(--pick-height)
      "stage coach" auto
      "stage tools" auto
      "stage roster" minmax(5rem, 1fr)
      / minmax(0, 1fr) clamp(17rem, 38vw, 21rem);
    height: 100svh;
  }

  .game:not(.demo) .stage { max-height: calc(100svh - 3rem); }
}

/* Here the menu rises from the bottom, and the demo plays in any room above it. */
@media (max-width: 600px) {
  .game.demo { grid-template: "bar" 3rem "stage" 32svh / minmax(0, 1fr); }
  dialog.menu { width: 100vw; }
}
