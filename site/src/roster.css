aside {
  --row-height: 2.3rem;
  grid-area: roster;
  overflow-y: auto;
  padding: 0 0.75rem 0.5rem;
  border-top: 1px solid var(--rule);
  font-size: 0.85rem;
  line-height: 1.2;
}

@media (min-height: 760px) {
  aside.roomy { --row-height: 3.1rem; font-size: 0.95rem; }
}

h2 { margin: 0.6rem 0 0.3rem; font-size: 1.15rem; }

ul, ol {
  display: grid;
  grid-template-columns: repeat(auto-fill, minmax(min(15rem, 100%), 1fr));
  gap: 2px 0.5rem;
  margin: 0;
  padding: 0;
  list-style: none;
}

li { height: var(--row-height); margin: 0; border-left: 5px solid var(--rule); border-radius: 5px; }
.to-come { --row-height: 1.25rem; align-content: start; row-gap: 0; line-height: var(--row-height); }
.to-come li { padding-left: 0.5rem; }
.vacant { padding-left: 0.5rem; color: var(--faint-ink); line-height: var(--row-height); }

button {
  display: flex;
  align-items: center;
  justify-content: start;
  gap: 0.4rem;
  width: 100%;
  height: 100%;
  padding: 0 0.4rem 0 0.5rem;
  border-radius: 0 5px 5px 0;
  text-align: start;
  white-space: nowrap;
}

button > span { min-width: 0; overflow: hidden; text-overflow: ellipsis; }
.gates button { background: white; }
button:hover:enabled { background: #f4ecd6; }
button[aria-pressed="true"]:enabled { background: #dcebbd; }
button:disabled { opacity: 0.45; }

small { display: block; overflow: hidden; color: var(--faint-ink); font-size: 0.72rem; text-overflow: ellipsis; }

/* The shadow outlines the white dogs, which would be lost on the paper. */
canvas { flex: none; width: auto; height: var(--row-height); filter: drop-shadow(0 0 0.6px var(--ink)); }

.note { flex: none; margin-left: auto; font-variant-numeric: tabular-nums; }
.wanted { padding: 0.15rem 0.35rem; border-radius: 6px; background: var(--ink); color: var(--paper); font-size: 0.68rem; }
