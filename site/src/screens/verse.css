.verse { display: grid; grid-template-columns: 3.3em 1fr; align-items: baseline; text-align: start; }
b { color: var(--haze); font-size: 0.85em; }
.kindness b { color: var(--kind); }
.betrayal b { color: var(--cruel); }
