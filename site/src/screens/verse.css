.verse { display: grid; grid-template-columns: 3.3em 1fr; align-items: baseline; text-align: start; }
b { color: var(--haze); font-size: 0.85em; }
.kindness b { color: var(--kind); }
.betrayal b { color: var(--cruel); }

.citations { margin: 0.35rem 0 0; padding: 0; border-inline-start: 2px solid var(--edge); list-style: none; color: var(--haze); font-size: 0.9rem; line-height: 1.35; }
.citations li { margin: 0; }
.citations button { display: flex; justify-content: space-between; align-items: center; gap: 0.5rem; width: 100%; min-height: 1.5rem; padding: 0.1rem 0.5rem; border-radius: 0 0.4rem 0.4rem 0; color: inherit; font: inherit; }
.citations button:hover { background: #9a3b2214; color: var(--ink); }
.citations :global(svg) { flex: none; opacity: 0.55; }
