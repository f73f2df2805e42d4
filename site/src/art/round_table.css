/* The night goes on past the rim, as a long name may. */
.round-table { position: relative; max-width: 34rem; margin: auto; aspect-ratio: 1; container-type: inline-size; border-radius: 0.3rem; background: var(--night); box-shadow: 0 0 0 0.35rem var(--night); }
.round-table > svg { display: block; width: 100%; height: 100%; fill: none; }

.floor { fill: var(--dusk); }
.top { fill: #0b0f26; }
.floor, .ticks { stroke: var(--gold); stroke-width: 0.18; stroke-opacity: 0.55; }
.ticks { stroke-width: 1; stroke-dasharray: 0.08 0.92; }
.halo { fill: #fdf0c41f; }
.lamp { fill: #fdf0c4; }
.smile { stroke: #8a6a30; stroke-width: 0.45; stroke-linecap: round; }
.place { fill: var(--gold); stroke: #0b0f26; stroke-width: 0.5; }

.neighbors { color: var(--gold); stroke: currentColor; }
.neighbors.uneasy { color: #ff9580; }
.edge { stroke-width: 0.5; }
.uneasy .edge { stroke-dasharray: 1.4 0.9; }
.moon { stroke-width: 0.22; stroke-opacity: 0.6; }
.moon.full { fill: currentColor; }

/* A seat's size is in proportion to the table's, so that twelve clear each other on any screen. */
ol { margin: 0; padding: 0; list-style: none; }
.seat { position: absolute; display: grid; justify-items: center; margin: 0; translate: -50% -50%; color: var(--moonlight); --portrait: 10cqw; }
.seat bdi { max-width: 18cqw; overflow: hidden; font-size: min(3.5cqw, 0.95rem); line-height: 4.2cqw; text-overflow: ellipsis; white-space: pre; }
.roomy .seat { --portrait: 12.5cqw; }

.seats-in-words { max-width: 34rem; margin: 1rem auto 0; }
.seats-in-words p { margin: 0 0 0.2rem; color: var(--haze); font-size: 0.9rem; text-align: center; }
.seats-in-words ol { display: flex; flex-wrap: wrap; justify-content: center; gap: 0.2rem 1.1rem; counter-reset: seat; }
.seats-in-words li { display: flex; align-items: baseline; gap: 0.3rem; min-width: 0; margin: 0; line-height: 1.3; counter-increment: seat; }
.seats-in-words li::before { content: counter(seat) "."; flex: none; color: var(--rubric); font-size: 0.8rem; }
.seats-in-words bdi { min-width: 0; overflow-wrap: anywhere; white-space: pre-wrap; }
