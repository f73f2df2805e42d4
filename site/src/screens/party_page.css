h2 { margin: 0 0 0.7rem; font-size: clamp(1.4rem, 4vw, 1.7rem); text-align: center; }
.invitation { margin: 0 0 1rem; color: var(--haze); font-size: 1.15rem; font-style: italic; text-align: center; text-wrap: balance; }
.part { margin-top: 1.2rem; padding-top: 1rem; border-top: 1px solid var(--edge); }

.sketch + .sketch { margin-top: 1.3rem; }
.sketch header { display: flex; align-items: center; gap: 0.8rem; margin-bottom: -0.6rem; }
.sketch .medallion { padding: 0.5rem; --portrait: 2.6rem; }
.sketch h3 { margin: 0; font-size: 1.3rem; line-height: 1.15; overflow-wrap: anywhere; white-space: pre-wrap; }
.sign { margin: 0; color: var(--haze); font-size: 0.9rem; }
