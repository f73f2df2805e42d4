.masthead { display: flex; justify-content: space-between; align-items: center; max-width: 96rem; margin: auto; padding: 0.6rem 1.2rem; }
.masthead a { color: var(--moonlight); font-size: 1.1rem; text-decoration: none; }
