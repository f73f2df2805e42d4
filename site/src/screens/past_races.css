.past { position: relative; max-width: 66rem; margin: 2.4rem auto 0; }
h2 { margin: 0 0 0.6rem; color: var(--haze); font-size: 1rem; }
ul { display: flex; flex-wrap: wrap; justify-content: center; gap: 0.6rem; margin: 0; padding: 0; list-style: none; }
li { margin: 0; }
a { display: flex; align-items: center; gap: 0.6rem; min-width: 15rem; padding: 0.4rem 0.9rem 0.4rem 0.6rem; border: 1px solid var(--edge); border-radius: 0.7rem; background: var(--dusk); color: inherit; line-height: 1.25; text-align: start; text-decoration: none; }
a:hover { border-color: var(--gold); }
small { display: block; color: var(--gold); }
b { font-weight: 400; }
