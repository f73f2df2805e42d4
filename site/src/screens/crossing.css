.crossing {
  --picture-height: clamp(24rem, 100dvh - 25.5rem, 36rem);

  /* A picture that was much wider than this would have its horizon among the swimmers. */
  max-width: calc(var(--picture-height) * 2.6 + 21rem);
  display: grid; gap: 0.7rem 1.2rem; margin: auto; padding: 0 1.2rem 1rem;
  grid-template: "course story" auto "picture story" var(--picture-height) "below story" minmax(18.5rem, auto) / minmax(0, 1fr) 17.5rem;
}
.picture { grid-area: picture; position: relative; }
.skip { position: absolute; top: 0.7rem; right: 0.7rem; }
.below { grid-area: below; }

.course { grid-area: course; display: flex; gap: 0.4rem; margin: 0; padding: 0; list-style: none; }
.course li { flex: 1; margin: 0; border-bottom: 3px solid var(--edge); color: var(--haze); font-size: 0.85rem; text-transform: capitalize; }
.course .crossed { border-color: var(--haze); }
.course [aria-current] { border-color: var(--gold); color: var(--gold); }

.telling { display: grid; justify-items: center; gap: 0.6rem; padding-top: 2.2rem; text-align: center; --portrait: 4rem; }
.telling p { max-width: 38rem; min-height: 2.7em; margin: 0; font-size: 1.5rem; line-height: 1.35; text-wrap: balance; }
.cast { display: flex; gap: 0.6rem; height: 4rem; }

/* The chronicle scrolls in whatever height the rest of the screen has. */
.so-far { grid-area: story; display: flex; flex-direction: column; contain: size; }
.so-far h2 { margin: 0 0 0.6rem; color: var(--haze); font-size: 1rem; }
.so-far ol { overflow-y: auto; margin: 0; padding: 0; list-style: none; font-size: 0.9rem; line-height: 1.35; scrollbar-width: thin; }
.so-far li { margin: 0 0 0.2rem; padding: 0.3rem 0.5rem; border-radius: 0.5rem; }
.so-far .own { background: var(--dusk); }

@media (max-width: 62rem) {
  .crossing { padding-inline: 0.7rem; grid-template: "course" auto "picture" clamp(24rem, 60vw, 30rem) "below" minmax(14rem, auto) "story" 20rem / minmax(0, 1fr); }
  .course li { font-size: 0.72rem; }
  .telling p { font-size: 1.2rem; }
}
