header { display: flex; align-items: center; gap: 1rem; }
h2 { margin: 0; font-size: clamp(1.5rem, 4vw, 2rem); line-height: 1.15; }
.placing { margin: 0; color: var(--rubric); font-size: 0.8rem; letter-spacing: 0.08em; text-transform: uppercase; }
.years { display: flex; flex-wrap: wrap; gap: 0 0.7em; margin: 0.2rem 0 0; padding: 0; list-style: none; color: var(--haze); font-size: 0.9rem; }
.years li { margin: 0; }
.summary { margin: 1rem 0 0; font-size: 1.15rem; font-style: italic; }

details { margin-top: 0.9rem; border: 0; border-top: 1px solid var(--edge); }
summary { color: var(--haze); font-weight: 400; }
summary::after { flex: none; }
