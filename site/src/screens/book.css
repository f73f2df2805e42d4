.book { display: grid; grid-template-columns: minmax(0, 1fr) minmax(0, 1.05fr); gap: 2.5rem; align-items: start; max-width: 82rem; margin: auto; padding: 0.3rem 1.2rem 2rem; }

.pages { scroll-margin-top: 0.5rem; }
.pages :global([role="tablist"]) { gap: 0.2rem; margin: 0; padding: 0 0.8rem; border: 0; box-shadow: none; }
.pages :global([role="tab"]) { padding: 0.5rem 1rem; border: 0; border-radius: 0.6rem 0.6rem 0 0; background: var(--dusk); box-shadow: none; color: var(--moonlight); }
.pages :global([role="tab"][aria-selected="true"]) { background: var(--moonlight); color: var(--ink); }
.onward { margin: 0.8rem 0 0; text-align: center; }

/* On paper, the same names stand for inks. */
.paper {
  --haze: #6a5c55; --edge: #d9c7a3; --kind: #1f7350; --cruel: #b23a26; --rubric: #9a3b22; --ring: #9a3b22; --sheet: var(--moonlight);
  margin: 0; padding: 1.2rem 1.8rem 1.6rem; border-radius: 0.6rem; background: var(--moonlight); color: var(--ink);
  outline: 1px solid var(--edge); outline-offset: -0.45rem;
}

@media (max-width: 54rem) {
  .book { grid-template-columns: minmax(0, 1fr); gap: 1rem; padding-inline: 0.7rem; }
  .paper { padding-inline: 1.1rem; }
}

/* All four chapters fit across a phone. */
@media (max-width: 34rem) {
  .pages :global([role="tablist"]) { padding: 0 0.5rem; }
  .pages :global([role="tab"]) { flex: auto; padding-inline: 0.2rem; font-size: 0.85rem; }
}
