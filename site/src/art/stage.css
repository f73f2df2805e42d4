.stage { position: relative; isolation: isolate; overflow: hidden; height: 100%; border-radius: 1rem; container-type: size; }

.far-bank { position: absolute; top: 22%; width: 100%; height: 21%; opacity: 0; transition: opacity 1s; }
.landing .far-bank { opacity: 1; }

/* One em is the width of a middling head. layout.stet counts on the sizes in this file. */
.swimmer {
  --head: min(100cqh / 11.1, 10cqw); --size: calc(0.8 + var(--weight) * 0.07);
  position: absolute; width: 1em; height: 1em; min-height: 0; margin: -0.5em; padding: 0; border-radius: 50%;
  font-size: var(--head); opacity: 1; background: none;
  transition: left 1s ease-in-out, top 1s ease-in-out, translate 1s ease-in-out;
}
.swimmer.riding { --size: calc(0.6 + var(--weight) * 0.035); translate: calc(-0.6em - var(--mount) * 0.04em - var(--seat) * 0.56em) -0.26em; }
.swimmer.landed { --head: min(12.5cqh, 8cqw); --size: 1; }
.spotlit:not(.landing) .swimmer:not(.lit) .figure { filter: brightness(0.68) saturate(0.8); }
.swimmer.lit:not(.riding) { z-index: 300 !important; }
.swimmer.lit.riding { z-index: 301 !important; }

.figure { position: absolute; inset: 0; width: 100%; height: 100%; overflow: visible; pointer-events: none; scale: var(--size); transition: scale 1s, filter 0.4s; }
.back, .haunches { filter: brightness(0.82); }
.ripple { fill: #ffffff1c; stroke: #ffffff40; stroke-width: 2; }
.hero .ripple { fill: #f4c86a40; stroke: var(--gold); stroke-width: 4; }
.snagged .ripple { fill: #ff958033; stroke: var(--cruel); stroke-width: 4; stroke-dasharray: 10 8; }
.wake { fill: none; stroke: #e3f3ff; stroke-width: 4; stroke-linecap: round; opacity: 0.75; }
.haunches, :is(.riding, .landed) .afloat { display: none; }
:is(.riding, .landed) .haunches { display: inline; }

.rank, .name, .cry, .emblem { position: absolute; border-radius: 1rem; font-size: clamp(0.6rem, var(--head) * 0.3, 0.75rem); line-height: 1.25; white-space: nowrap; pointer-events: none; }
.rank, .cry { left: calc(50% + var(--size) * 42%); }
.rank { top: 33%; min-width: 1.25em; padding: 0 0.15em; background: #111631b3; text-align: center; }
.riding.hero .rank { left: calc(50% + 0.85em); top: auto; bottom: 84%; background: var(--gold); color: var(--ink); }
.riding:not(.hero) .rank { display: none; }
.landed .rank { left: 50%; top: 100%; translate: -50%; }
.name { display: none; left: 50%; bottom: -10%; translate: -50%; padding: 0 0.35em; background: var(--night); }
:is(.hero, .lit, :hover, :focus-visible) > .name { display: block; }
/* While a move is being chosen, only the hero has room for its name below its chin. */
:is(.hero, :disabled):not(.riding, .landed) > .name { top: calc(50% + var(--size) * 40%); bottom: auto; }
.riding:not(.hero, .landed) > .name { left: auto; right: 30%; bottom: -34%; translate: none; }
.riding.hero > .name { left: calc(50% - 0.45em); bottom: 84%; }
.landed > .name { bottom: 88%; }
.hero > .name { background: var(--gold); color: var(--ink); font-weight: 700; }
.riding.hero > .name::after { content: ""; position: absolute; left: calc(50% + 0.45em); top: 95%; translate: -50%; border: 0.3em solid transparent; border-top-color: var(--gold); border-bottom: 0; }
.cry { bottom: 71%; padding: 0 0.35em; border-bottom-left-radius: 0; background: var(--cruel); color: var(--ink); font-weight: 700; }
.emblem { display: grid; left: 68%; bottom: 74%; padding: 0.3rem; background: var(--kind); color: var(--ink); font-size: 1rem; }
.emblem.betrayal { background: var(--cruel); }

@media (prefers-reduced-motion: no-preference) {
  .head { animation: bob 1.3s calc(var(--weight) * -0.4s) ease-in-out infinite alternate; }
  .snagged .head { animation: flail 0.35s ease-in-out infinite alternate; }
  .emblem, .cry { animation: pop 0.5s ease-out; }
}

@keyframes bob { to { translate: 0 4px; } }
@keyframes flail { from { rotate: -12deg; } to { rotate: 12deg; } }
@keyframes pop { from { scale: 0; } 70% { scale: 1.3; } }
