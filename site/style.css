@import "stet/look";

@palette { color: #f4c86a; gray: cool }

/* Each file of views has its own sheet beside it. This one has what they share. */
:root {
  --font-sans: "Iowan Old Style", "Palatino Linotype", Palatino, Georgia, "Liberation Serif", serif;
  --font-heading: var(--font-sans);
  --font-size: 17px;
  --radius: 0.7rem;

  --night: #111631;
  --dusk: #1c2347;
  --edge: #343d6b;
  --haze: #aab1d6;
  --moonlight: #fbf1dc;
  --ink: #2a2036;
  --gold: #f4c86a;
  --kind: #8fdcb2;
  --cruel: #ff9580;
}

html, body, .dark { background: var(--night); color: var(--moonlight); }
.dark { min-height: 100dvh; --primary: var(--gold); --ring: var(--gold); }
h1, h2, h3 { font-weight: 500; }

.second { border: 1px solid var(--edge); background: var(--dusk); color: var(--moonlight); }
.second:hover { border-color: var(--gold); }
button.primary { background: var(--gold); color: var(--ink); font-weight: 600; }
button.primary:hover { background: #ffdb8a; }
.buttons { display: flex; flex-wrap: wrap; justify-content: center; gap: 0.5rem; margin: 1rem 0 0; }

/* A label with its text field. */
.field { gap: 0.1rem; min-width: 0; color: var(--haze); font-size: 0.8rem; font-weight: 400; }
.field input { width: 100%; min-width: 0; border-color: #a89673; background: #fffaf0; color: var(--ink); caret-color: currentColor; font-size: 1rem; }

/* A notice may hold a whole link. */
.toast > span { max-height: 40dvh; overflow-y: auto; overflow-wrap: anywhere; }

/* A tooltip may hold a name of thirty letters. */
[role="tooltip"] { overflow-wrap: anywhere; }

.portrait { flex: none; width: var(--portrait, 2.4rem); height: auto; aspect-ratio: 1; }
.medallion { display: inline-grid; flex: none; padding: 0.6rem; border-radius: 50%; background: var(--dusk); box-shadow: inset 0 0 0 3px var(--dusk), inset 0 0 0 4px var(--gold); --portrait: 4.2rem; }

@media (prefers-reduced-motion: reduce) {
  * { transition: none !important; }
}
