header { display: flex; flex-wrap: wrap; justify-content: space-between; align-items: center; gap: 0.5rem; }
h2 { margin: 0; font-size: clamp(1.5rem, 4vw, 2rem); }
h3 { margin: 1rem 0 0; color: var(--rubric); font-size: 1.1rem; font-weight: 700; }
h3::first-letter { text-transform: uppercase; }
