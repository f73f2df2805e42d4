h2 { margin: 0 0 0.7rem; font-size: clamp(1.4rem, 4vw, 1.7rem); text-align: center; }
.invitation { margin: 0 0 1rem; color: var(--haze); font-size: 1.15rem; font-style: italic; text-align: center; text-wrap: balance; }
.part { margin-top: 1.2rem; padding-top: 1rem; border-top: 1px solid var(--edge); }

.total { margin: 0.9rem 0 0; font-size: 1.15rem; font-style: italic; text-align: center; }
.uneasy { margin: 0.2rem 0 0; color: var(--cruel); line-height: 1.3; text-align: center; overflow-wrap: anywhere; white-space: pre-wrap; }

.sketch + .sketch { margin-top: 1.3rem; }
.sketch header { display: flex; align-items: center; gap: 0.8rem; margin-bottom: -0.6rem; }
.sketch .medallion { padding: 0.5rem; --portrait: 2.6rem; }
.sketch h3 { margin: 0; font-size: 1.3rem; line-height: 1.15; overflow-wrap: anywhere; white-space: pre-wrap; }
.sign { margin: 0; color: var(--haze); font-size: 0.9rem; }

.hint { margin: -0.6rem 0 0.7rem; color: var(--haze); font-size: 0.9rem; text-align: center; }
.pairs { display: flex; flex-wrap: wrap; justify-content: center; gap: 0.4rem; margin: 0; padding: 0; list-style: none; }
.pairs li { display: grid; width: calc(25% - 0.3rem); margin: 0; }
.pairs button { display: grid; grid-template-columns: minmax(0, 1fr); align-content: center; gap: 0.2rem; padding: 0.35rem 0.4rem 0.45rem; border: 1px solid var(--edge); border-radius: 0.6rem; font-size: 0.9rem; line-height: 1.2; scroll-margin-block: 40dvh; --moons: 4.2rem; }
.pairs button:hover { border-color: var(--rubric); background: #9a3b2214; }
.names { display: flex; flex-wrap: wrap; justify-content: center; column-gap: 0.25em; }
.names bdi { overflow: hidden; text-overflow: ellipsis; white-space: pre; }
.names i { color: var(--haze); }

@media (max-width: 34rem) {
  .pairs li { width: calc(33.3% - 0.27rem); }
}
