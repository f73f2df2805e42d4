.frontispiece { position: sticky; top: 0.8rem; width: min(100%, max(22rem, 100dvh - 11rem)); margin-inline: auto; text-align: center; }
h1 { margin: 0 0 0.7rem; color: var(--gold); font-size: 2rem; outline: none; }
.legend { display: flex; justify-content: center; gap: 1.5rem; margin: 0.7rem 0 0; color: var(--haze); font-size: 0.85rem; }
.legend span::before { content: ""; display: inline-block; width: 1.6rem; margin-inline-end: 0.4rem; border-top: 2px solid var(--kind); vertical-align: middle; }
.legend .bitter::before { border-top: 2px dashed var(--cruel); }

/* At this width, book.css puts the pages under the wheel. */
@media (max-width: 54rem) {
  .frontispiece { position: static; width: min(100%, 30rem); }
}
