/* This is drawn both on the night sky and on paper, so it takes its colors from where it is. */
.guest-editor { outline: none; text-align: start; }

.guests { display: flex; flex-wrap: wrap; justify-content: center; gap: 0.4rem; margin: 0 0 0.8rem; padding: 0; list-style: none; }
.guests li { display: flex; align-items: center; max-width: 100%; margin: 0; padding-inline: 0.7rem 0.1rem; border: 1px solid var(--edge); border-radius: 1.1rem; }
.who { min-width: 0; padding-block: 0.2rem; line-height: 1.2; overflow-wrap: anywhere; white-space: pre-wrap; }
.who small { color: var(--haze); font-size: 0.8rem; }
.guests button { display: grid; flex: none; place-content: center; width: 1.8rem; height: 2rem; border-radius: 1rem; color: var(--haze); font-size: 0.85rem; }
.guests button:hover { background: var(--edge); color: inherit; }

.undo-offer { display: flex; flex-wrap: wrap; align-items: start; gap: 0.3rem 0.5rem; max-width: 30rem; margin: 0 auto 0.8rem; padding: 0.3rem 0.3rem 0.3rem 0.8rem; border: 1px dashed var(--edge); border-radius: 1rem; scroll-margin-block: 0.8rem; }
.undo-offer p { margin: 0; }
.undo-offer .who { flex: 1; align-self: center; }
.undo-offer .refusal { width: 100%; }

form { display: grid; grid-template-columns: minmax(0, 1fr) 6rem auto; gap: 0.5rem; max-width: 30rem; margin: 0 auto; }
form > * { align-self: end; margin: 0; }
.refusal, footer { grid-column: 1 / -1; }
.refusal { color: var(--cruel); line-height: 1.3; }

.correction { border: 1px solid var(--edge); background: var(--sheet, var(--night)); color: inherit; }
.correction h2 { margin: 0 0 0.8rem; }
.correction form { grid-template-columns: minmax(0, 1fr) 6rem; }
footer { margin-top: 0.6rem; }

@media (max-width: 34rem) {
  form { grid-template-columns: minmax(0, 1fr) 6rem; }
  form > button { grid-column: 1 / -1; width: 100%; }
}
