.near-bank { position: relative; min-height: 100dvh; padding: 13rem 1rem 3rem; text-align: center; }
.near-bank > * { position: relative; margin-inline: auto; }

/* The river fades into the page, behind the title. */
.near-bank > .view { position: absolute; inset: 0 0 auto; height: max(38rem, 42vw); mask: linear-gradient(black 45%, transparent); }

h1 { font-size: clamp(2.3rem, 6vw, 4.2rem); line-height: 1.05; text-shadow: 0 2px 18px #10143088; }
header p { max-width: 46rem; margin: 1rem auto 0; text-wrap: balance; font-size: 1.15rem; }
header .bad-link { padding: 0.5rem 1rem; border: 1px solid var(--cruel); border-radius: 0.7rem; background: var(--night); color: var(--cruel); font-size: 1rem; }

.line-up { display: grid; grid-template-columns: repeat(12, 1fr); gap: 0.3rem; max-width: 76rem; margin-top: 2.2rem; }
.line-up button { display: grid; justify-items: center; gap: 0.2rem; padding: 0.6rem 0.2rem; border: 1px solid transparent; border-radius: 1rem; text-align: center; --portrait: min(100%, 5.4rem); }
.line-up button:hover { background: #ffffff14; }
.line-up [aria-pressed="true"] { border-color: var(--gold); background: #f4c86a1f; color: var(--gold); }

.entrant { display: flex; flex-wrap: wrap; justify-content: center; align-items: center; gap: 1.2rem 3rem; margin-top: 1.8rem; }
.entrant button { min-width: 16rem; min-height: 3.2rem; font-size: 1.15rem; }
.facts { display: grid; grid-template-columns: repeat(4, 7.5rem); margin: 0; }
.facts dt { color: var(--haze); font-size: 0.85rem; }
.facts dd { margin: 0; font-size: 1.1rem; }

.your-party { max-width: 46rem; margin-top: 2.4rem; }
.your-party h2 { margin: 0; color: var(--gold); font-size: 1.3rem; }
.your-party > p { margin: 0 0 0.8rem; color: var(--haze); text-wrap: balance; }

@media (max-width: 60rem) {
  .line-up { grid-template-columns: repeat(6, 1fr); }
}

@media (max-width: 34rem) {
  .near-bank { padding-top: 10.5rem; }
  header p { font-size: 1rem; }
  .line-up { grid-template-columns: repeat(4, 1fr); margin-top: 0.8rem; }
  .line-up button { padding: 0.2rem 0; --portrait: 3.1rem; }
  .entrant { gap: 0.8rem; margin-top: 0.8rem; }
  .facts { display: flex; justify-content: space-around; width: 100%; }
  .facts dd { font-size: 0.95rem; }
}
