.trait { margin-top: 0.9rem; }
.trait h3 { margin: 0; overflow-wrap: anywhere; color: var(--rubric); font-size: 1.1rem; font-weight: 700; }
.trait p { margin: 0; line-height: 1.35; }
