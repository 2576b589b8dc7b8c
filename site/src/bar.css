.bar { grid-area: bar; display: flex; align-items: center; height: 3rem; padding: 0 0.5rem 0 1rem; }
h1 { margin: 0 1.5rem 0 0; font-size: 1.5rem; white-space: nowrap; }

.score { display: flex; align-items: center; gap: 0.6rem; margin: 0 auto 0 0; white-space: nowrap; }
.score b { padding: 0.1rem 0.6rem; border-radius: 1rem; background: #ffd95e; }

.puzzle-bar {
  grid-area: puzzle;
  display: flex;
  align-items: center;
  gap: 0.3rem;
  height: var(--puzzle-height);
  padding: 0 0.5rem 0 0.75rem;
  border-top: 1px solid var(--rule);
}

.puzzle-bar p { min-width: 0; margin: 0 auto 0 0; font-size: 0.9rem; line-height: 1.15; white-space: nowrap; }
.puzzle-bar small { display: block; color: var(--faint-ink); }
.puzzle-bar b { display: block; overflow: hidden; text-overflow: ellipsis; }
.puzzle-bar button { flex: none; padding-inline: 0.5rem; background: #f0e6cb; }
.puzzle-bar button:hover { background: var(--rule); }

@media (max-width: 1100px) {
  .bar button { padding-inline: 0.55rem; }
  .bar button span { display: none; }
}

@media (max-width: 680px) {
  .bar { padding: 0 0.25rem 0 0.5rem; }
  .spare { display: none; }
  .score { gap: 0.3rem; font-size: 0.8rem; }
}
