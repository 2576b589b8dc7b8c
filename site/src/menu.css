.welcome { display: grid; align-content: center; gap: 0.7rem; min-height: 100%; }
.parade { --row-height: 3.2rem; display: flex; align-items: center; gap: 0.2rem; }

h2 { margin: 0; font-size: clamp(1.5rem, 4vw, 2.6rem); line-height: 1.05; }
p { margin: 0 0 0.3rem; font-size: 0.95rem; }

.outing {
  display: flex;
  justify-content: space-between;
  height: auto;
  padding: 0.65rem 0.9rem;
  text-align: start;
}

.outing b { font-size: 1.05rem; }
.outing small { display: block; color: inherit; font-weight: normal; }
.best { text-align: end; white-space: nowrap; }

@media (max-width: 600px) {
  .parade { display: none; }
}
