.people { display: grid; grid-template-columns: 1fr 1fr; gap: 1.5rem; }
.person { display: grid; grid-template-columns: auto minmax(0, 1fr); gap: 0.3rem 0.8rem; align-items: center; }
.person .medallion { grid-area: 1 / 1 / 3; justify-self: center; }
.sign { grid-area: 3 / 1 / 4 / 3; min-height: 1.3em; margin: 0; color: var(--rubric); font-size: 0.95rem; line-height: 1.3; }
.unknown { width: var(--portrait); color: var(--gold); font-size: 2rem; line-height: var(--portrait); text-align: center; }

.invitation { margin: 0.6rem 0 0; padding: 2.5rem 1rem; border-top: 1px solid var(--edge); color: var(--haze); font-size: 1.15rem; font-style: italic; text-align: center; text-wrap: balance; }

.verdict { margin-top: 0.6rem; padding: 0.9rem 0; border-block: 1px solid var(--edge); text-align: center; scroll-margin-block: 1rem 25dvh; }
.verdict h2 { margin: 0; font-size: clamp(1.5rem, 4vw, 2rem); }
.forecast { margin: 0.3rem 0 0; font-size: 1.15rem; font-style: italic; line-height: 1.35; overflow-wrap: anywhere; text-wrap: balance; }

.grounds { margin-top: 0.9rem; }
.grounds h3 { margin: 0; color: var(--rubric); font-size: 1.1rem; font-weight: 700; }
.grounds p { margin: 0; line-height: 1.35; }

.send { margin: 1rem 0 0; text-align: center; }

@media (max-width: 34rem) {
  .people { gap: 0.8rem; }
  .person { grid-template-columns: minmax(0, 1fr); }
  .person .medallion, .sign { grid-area: auto; }
  .sign { font-size: 0.85rem; text-align: center; }
}
