.welcome { display: grid; align-content: center; gap: 0.45rem; min-height: 100%; }
.parade { --row-height: 3.2rem; display: flex; align-items: center; gap: 0.2rem; }

h2 { margin: 0; font-size: clamp(1.5rem, 4vw, 2.2rem); line-height: 1.05; }
h3 { margin: 0.4rem 0 0; }
h3 small { margin-left: 0.5rem; color: var(--faint-ink); font-size: 0.75rem; font-weight: normal; }
p { margin: 0 0 0.2rem; font-size: 0.9rem; }

.outing {
  display: flex;
  justify-content: space-between;
  height: auto;
  padding: 0.45rem 0.9rem;
  text-align: start;
}

.outing b { font-size: 1.05rem; }
.outing small { display: block; color: inherit; font-weight: normal; }
.best { text-align: end; white-space: nowrap; }

.puzzles { display: grid; grid-template-columns: repeat(2, minmax(0, 1fr)); gap: 0.45rem; }
.puzzle { display: grid; justify-content: stretch; gap: 0; height: auto; padding: 0.3rem 0.7rem; text-align: start; }
.puzzle small { display: flex; justify-content: space-between; color: inherit; font-weight: normal; }

@media (max-width: 600px) {
  .parade { display: none; }
}
