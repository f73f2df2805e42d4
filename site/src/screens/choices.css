.prompt { display: flex; justify-content: space-between; align-items: center; gap: 1rem; min-height: 3rem; outline: none; }
.prompt p { margin: 0; line-height: 1.3; }
.prompt b { font-size: 1.1rem; font-weight: 500; }
.prompt small { display: block; color: var(--haze); font-size: 0.9rem; }
.prompt .peril { color: var(--cruel); }
.prompt button { flex: none; }

.kinds { display: grid; grid-template-columns: repeat(3, minmax(0, 1fr)); gap: 0.8rem; margin-top: 0.5rem; }
.kinds section { display: grid; align-content: start; gap: 0.3rem; }
.kinds h2 { margin: 0; color: var(--tone); font-size: 0.85rem; letter-spacing: 0.12em; text-transform: uppercase; }
.kinds p { margin: 0; padding: 0.7rem; border: 1px dashed var(--edge); border-radius: 0.7rem; color: var(--haze); font-size: 0.9rem; }
.kind-ride { --tone: var(--gold); }
.kind-help { --tone: var(--kind); }
.kind-abandon { --tone: var(--cruel); }

.offer { display: flex; justify-content: start; align-items: center; gap: 0.6rem; padding: 0.25rem 0.6rem; border: 1px solid var(--edge); border-radius: 0.7rem; background: var(--dusk); line-height: 1.2; text-align: start; }
.offer:hover { border-color: var(--tone); background: #252e5a; }
.offer b { display: block; font-weight: 500; }
.offer small { color: var(--haze); font-size: 0.85rem; }
.offer i { color: var(--tone); }

@media (max-width: 44rem) {
  .prompt { flex-direction: column; align-items: stretch; gap: 0.5rem; }
  .kinds { grid-template-columns: 1fr; }
}
