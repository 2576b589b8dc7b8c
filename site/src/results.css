/* The drawing is kept short enough for the buttons to show below it. */
.results { width: min(96vw, 80rem, 28rem + (100dvh - 10rem) * 1.44); max-width: none; }
.spread { display: grid; grid-template-columns: minmax(0, 1fr) 24rem; align-items: center; gap: 0.5rem; }

h2 { margin: 0; outline: none; font-size: 1.7rem; }
footer { position: sticky; bottom: -1.5rem; margin: 0; padding-block: 0.6rem; background: var(--paper); }
.verdict { margin: 0.2rem 0 0.5rem; font-size: 0.9rem; }
.stars { color: #e0a100; font-style: normal; white-space: nowrap; }

.receipts :global(:is(th, td)) {
  height: auto;
  padding: 0.25rem 0.3rem;
  background: var(--paper);
  font-size: 0.8rem;
}

@media (max-width: 860px) {
  .spread { grid-template-columns: minmax(0, 1fr); }
  h2 { font-size: 1.4rem; }
}

@media (max-height: 520px) and (min-aspect-ratio: 3 / 2) {
  .spread.brief { grid-template-columns: repeat(2, minmax(0, 1fr)); }
}
