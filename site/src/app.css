.masthead { display: flex; flex-wrap: wrap; gap: 0.5rem; justify-content: space-between; align-items: center; padding: 0.6rem 1.2rem; }
.name { color: var(--moonlight); font-size: 1.1rem; text-decoration: none; }
nav { display: flex; gap: 0.5rem; }
nav > * { font-size: 0.9rem; }
