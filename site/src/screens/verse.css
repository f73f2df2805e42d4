.verse { display: grid; grid-template-columns: 3.3em 1fr; align-items: baseline; text-align: start; }
b { color: var(--haze); font-size: 0.85em; }
.kindness b { color: var(--kind); }
.betrayal b { color: var(--cruel); }

.citations { margin: 0.35rem 0 0; padding: 0 0 0 0.5rem; border-inline-start: 2px solid var(--edge); list-style: none; color: var(--haze); font-size: 0.9rem; line-height: 1.35; }
.citations li { margin: 0; }
