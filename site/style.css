@import "stet/look";

@palette { color: #2f6b45; gray: warm }

:root {
  --paper: #fdf7e8;
  --ink: #33291f;
  --faint-ink: #6e6250;
  --rule: #e6dbc0;
  --radius: 12px;
  --font-sans: ui-rounded, "Trebuchet MS", system-ui, sans-serif;
  --font-heading: Georgia, "Times New Roman", serif;
}

body { background: var(--paper); color: var(--ink); }

h1, h2 { font-family: var(--font-heading); font-style: italic; }

.game {
  display: grid;
  grid-template:
    "bar bar" auto
    "stage roster" minmax(0, 1fr)
    "coach roster" auto
    "tools roster" auto
    / minmax(0, 1fr) 20.5rem;
  height: 100dvh;
  background: var(--paper);
}

.bar { grid-area: bar; display: flex; align-items: center; gap: 0.25rem; padding: 0.4rem 1rem; }
.bar h1 { margin: 0 auto 0 0; font-size: 1.5rem; white-space: nowrap; }

.stage { grid-area: stage; position: relative; background: #8fbd72; }
.stage > canvas { position: absolute; inset: 0; width: 100%; height: 100%; }
#park { touch-action: none; user-select: none; }
#park.aiming { cursor: pointer; }

.score { display: flex; align-items: center; gap: 0.6rem; margin: 0 0.5rem 0 0; white-space: nowrap; }
.score b { padding: 0.1rem 0.6rem; border-radius: 1rem; background: #ffd95e; }

dialog { background: var(--paper); color: var(--ink); }
dialog footer { display: flex; flex-wrap: wrap; justify-content: end; gap: 0.5rem; }
dialog.gallery { width: min(94vw, max(20rem, (100dvh - 10rem) * 1.44)); max-width: none; }
dialog.menu { width: min(25rem, 100vw); max-width: none; }
.demo dialog::backdrop { background: none; backdrop-filter: none; }
.game.demo { grid-template-columns: minmax(0, 1fr) 25rem; }
.demo .bar > :not(h1) { display: none; }
#drawing { display: block; width: 100%; height: auto; }

/* On a small screen the park and its tools fill the window, and the lists are below them. */
@media (max-width: 860px), (max-height: 520px) {
  .game {
    grid-template: "bar" 3rem "stage" calc(100svh - 10.4rem) "coach" "tools" "roster" / minmax(0, 1fr);
    height: auto;
  }

  .bar { padding: 0 0.5rem; }

  .game.demo { grid-template: "bar" 3rem "stage" 30svh / minmax(0, 1fr); }
  .demo dialog.menu { width: 100vw; height: calc(70svh - 3rem); margin: auto 0 0; }
}
