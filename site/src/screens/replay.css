.replay { width: min(58rem, 100vw - 1rem); max-width: none; padding: 1rem; border: 1px solid var(--edge); background: var(--night); color: var(--moonlight); }
.replay > * { margin: 0; }
.heading, .controls { display: flex; justify-content: space-between; align-items: center; gap: 0.6rem; }
h2 { margin: 0; color: var(--gold); font-size: 1.15rem; }
.picture { height: clamp(17rem, 60dvh, 32rem); margin-top: 0.6rem; }
.replay > p { display: grid; place-items: center; min-height: 4.2em; color: inherit; font-size: 1.2rem; line-height: 1.3; text-align: center; }
.controls input { flex: 1; min-width: 0; }
.controls .primary { min-width: 5rem; }
