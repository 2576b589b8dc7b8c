/* The height is fixed, so that the park never moves under the pointer when the sentence changes. */
.coach {
  grid-area: coach;
  display: grid;
  place-content: center;
  height: 2.9rem;
  margin: 0;
  padding: 0 1rem;
  background: #27533a;
  color: var(--paper);
  font-size: 0.95rem;
  line-height: 1.25;
  text-align: center;
  text-wrap: balance;
  transition: background 0.2s;
}

/* Its height is fixed too, so a very long list of hidden dogs rises over the edge of the park. */
.next-pick { grid-area: pick; position: relative; height: var(--pick-height); pointer-events: none; }

.next-pick p {
  position: absolute;
  inset: auto 0 0;
  display: grid;
  place-content: center;
  min-height: 100%;
  margin: 0;
  padding: 0 0.5rem;
  background: #e6f1cf;
  font-size: 0.88rem;
  line-height: 1.15;
  text-align: center;
  text-wrap: balance;
}

.next-pick i { color: var(--faint-ink); }

.coach.refused { background: #9a3b1e; }

.tools {
  grid-area: tools;
  display: grid;
  grid-template-columns: repeat(3, minmax(0, 19rem)) max-content;
  justify-content: center;
  gap: 0.5rem;
  padding: 0.5rem;
}

button {
  position: relative;
  display: grid;
  grid-template-columns: auto 1fr;
  align-items: center;
  gap: 0 0.6rem;
  padding: 0.35rem 0.7rem;
  border: 2px solid var(--rule);
  border-radius: var(--radius);
  line-height: 1.25;
  text-align: start;
}

button[aria-pressed="true"] { border-color: #27533a; background: #e6f1cf; }
canvas { grid-row: span 2; width: 2.5rem; height: 2.5rem; }
small { color: var(--faint-ink); }

.left {
  position: absolute;
  top: -0.5rem;
  right: 0.4rem;
  padding: 0 0.45rem;
  border-radius: 1rem;
  background: #ffd95e;
  font-size: 0.8rem;
  font-weight: bold;
}

.take-back {
  grid-template-columns: auto;
  place-content: center;
  justify-items: center;
  gap: 0;
  padding: 0 0.4rem;
  background: #f0e6cb;
  font-size: 0.75rem;
}

.take-back:hover { background: var(--rule); }
.take-back span { display: grid; place-content: center; height: 1.2rem; font-size: 1.1rem; }

.spent > :not(.left) { opacity: 0.45; }
.spent .left { background: var(--rule); }

@media (max-width: 1230px) {
  button { column-gap: 0.3rem; padding-inline: 0.3rem; }
  canvas { width: 2rem; height: 2rem; }
}

@media (max-width: 860px), (max-height: 520px) {
  .coach { height: 3.4rem; padding: 0 0.6rem; font-size: 0.82rem; }

  /* It stays in view while the lists below it are scrolled to. */
  .next-pick { grid-row-end: roster; position: sticky; top: 0; z-index: 1; }
  .next-pick p { font-size: 0.78rem; }
  button { gap: 0.3rem; padding: 0.3rem; font-size: 0.85rem; }
  canvas { grid-row: auto; width: 2rem; height: 2rem; }
  small { display: none; }
}

/* Where the tools have a narrow row, each one's picture goes above its name. */
@media (max-width: 540px), (max-height: 520px) and (min-aspect-ratio: 3 / 2) {
  .tools { grid-template-columns: 0.9fr 1.4fr 1fr 1.15fr; gap: 0.2rem; padding-inline: 0.3rem; }
  .take-back { padding: 0.1rem; font-size: 0.7rem; }
  .take-back span { height: 1.6rem; }
  button { grid-template-columns: auto; justify-items: center; gap: 0; padding: 0.1rem; font-size: 0.7rem; white-space: nowrap; }
  canvas { width: 1.6rem; height: 1.6rem; }
  .left { right: -0.1rem; padding: 0 0.3rem; font-size: 0.7rem; }
}

@media (max-height: 520px) and (min-aspect-ratio: 3 / 2) {
  .coach { height: 4.2rem; font-size: 0.78rem; }
}
