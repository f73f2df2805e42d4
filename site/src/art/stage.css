.stage { position: relative; isolation: isolate; overflow: hidden; height: 100%; border-radius: 1rem; container-type: size; }

.far-bank { position: absolute; top: 22%; width: 100%; height: 21%; opacity: 0; transition: opacity 1s; }
.landing .far-bank { opacity: 1; }

/* One em is the width of a middling head. */
.swimmer {
  position: absolute; width: 1em; height: 1em; min-height: 0; margin: -0.5em; padding: 0; border-radius: 50%;
  font-size: min(14.5cqh, 11cqw); opacity: 1; background: none;
  transition: left 1s ease-in-out, top 1s ease-in-out, translate 1s ease-in-out, filter 0.4s;
}
.swimmer.riding { translate: calc(-0.44em - var(--mount) * 0.05em - var(--seat) * 0.4em) -0.36em; }
.swimmer.landed { font-size: min(12.5cqh, 8cqw); }
.spotlit:not(.landing) .swimmer:not(.lit) { filter: brightness(0.68) saturate(0.8); }
.swimmer.lit:not(.riding) { z-index: 300 !important; }
.swimmer.lit.riding { z-index: 301 !important; }

.figure { position: absolute; inset: 0; width: 100%; height: 100%; overflow: visible; pointer-events: none; scale: calc(0.8 + var(--weight) * 0.07); transition: scale 1s; }
.riding .figure { scale: calc(0.62 + var(--weight) * 0.05); }
.landed .figure { scale: 1; }
.back, .haunches { filter: brightness(0.82); }
.ripple { fill: #ffffff1c; stroke: #ffffff40; stroke-width: 2; }
.hero .ripple { fill: #f4c86a40; stroke: var(--gold); stroke-width: 4; }
.snagged .ripple { fill: #ff958033; stroke: var(--cruel); stroke-width: 4; stroke-dasharray: 10 8; }
.wake { fill: none; stroke: #e3f3ff; stroke-width: 4; stroke-linecap: round; opacity: 0.75; }
.haunches, :is(.riding, .landed) .afloat { display: none; }
:is(.riding, .landed) .haunches { display: inline; }

.rank, .name, .cry, .emblem { position: absolute; border-radius: 1rem; font-size: 0.75rem; line-height: 1.35; white-space: nowrap; pointer-events: none; }
.rank { left: 92%; top: 42%; min-width: 1.35em; background: #111631b3; text-align: center; }
.riding .rank { left: 0; top: 62%; }
.riding:not(.hero) .rank { display: none; }
.landed .rank { left: 50%; top: 100%; translate: -50%; }
.name { display: none; left: 50%; top: 92%; translate: -50%; padding: 0 0.5em; background: var(--night); }
:is(.hero, .lit, :hover, :focus-visible) > .name { display: block; }
:is(.riding, .landed) > .name { top: auto; bottom: 88%; }
.hero > .name { background: var(--gold); color: #2a2036; font-weight: 700; }
.cry { left: 92%; top: -4%; padding: 0 0.5em; border-bottom-left-radius: 0; background: var(--cruel); color: #2a2036; font-weight: 700; }
.emblem { display: grid; left: 68%; bottom: 74%; padding: 0.3rem; background: var(--kind); color: #2a2036; font-size: 1rem; }
.emblem.betrayal { background: var(--cruel); }

@media (prefers-reduced-motion: no-preference) {
  .head { animation: bob 1.3s calc(var(--weight) * -0.4s) ease-in-out infinite alternate; }
  .snagged .head { animation: flail 0.35s ease-in-out infinite alternate; }
  .emblem, .cry { animation: pop 0.5s ease-out; }
}

@keyframes bob { to { translate: 0 4px; } }
@keyframes flail { from { rotate: -12deg; } to { rotate: 12deg; } }
@keyframes pop { from { scale: 0; } 70% { scale: 1.3; } }
