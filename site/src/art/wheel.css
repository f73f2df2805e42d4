.wheel { position: relative; aspect-ratio: 1; container-type: inline-size; }
.wheel > svg { display: block; width: 100%; height: 100%; fill: none; }

.band { stroke: var(--dusk); stroke-width: 19.5; }
.rim, .ticks { stroke: var(--gold); stroke-width: 0.18; stroke-opacity: 0.55; }
.ticks { stroke-width: 1.2; stroke-dasharray: 0.08 0.92; }
.sky { fill: #0b0f26; }
.star { fill: var(--gold); }

.thread { stroke: var(--kind); stroke-width: 0.25; opacity: 0.25; transition: opacity 0.3s, stroke-width 0.3s; }
.thread.bitter { stroke: var(--cruel); stroke-dasharray: 1.4 0.9; }
.thread.lit { stroke-width: 0.55; opacity: 1; }

button {
  position: absolute; display: grid; place-content: center; justify-items: center; gap: 0;
  width: 17cqw; height: 17cqw; padding: 0; border-radius: 50%; translate: -50% -50%;
  color: var(--haze); font-size: max(0.7rem, 2.5cqw); line-height: 1.1; --portrait: 10.5cqw;
}
button:hover { background: #ffffff14; }
button.lit { background: #f4c86a2e; box-shadow: 0 0 0 2px var(--gold), 0 0 1.6rem #f4c86a55; color: var(--gold); }
