.help { width: min(94vw, 54rem); max-width: none; font-size: 0.9rem; }
.topics { display: grid; grid-template-columns: repeat(auto-fit, minmax(min(20rem, 100%), 1fr)); gap: 0.5rem 2rem; }
.tool { display: flex; align-items: center; gap: 0.6rem; }

h2 { margin: 0 0 0.8rem; outline: none; font-size: 1.7rem; }
h3, p { margin: 0 0 0.5rem; }
