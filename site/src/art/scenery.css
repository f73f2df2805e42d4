.scenery { position: absolute; inset: 0; width: 100%; height: 100%; }

[data-hour="0"] { --zenith: #3b3370; --horizon: #f09a6c; --far: #5d6c9c; --near: #1f4768; --hills: #4a3a6e; }
[data-hour="1"] { --zenith: #232660; --horizon: #9a5f93; --far: #33607f; --near: #163e55; --hills: #2f2d5e; }
[data-hour="2"] { --zenith: #121843; --horizon: #3c4a8c; --far: #2b5c92; --near: #15355f; --hills: #1d2554; }
[data-hour="3"] { --zenith: #1c2344; --horizon: #6b7799; --far: #4b6280; --near: #253a55; --hills: #3a4568; }
[data-hour="4"] { --zenith: #0c1030; --horizon: #2c3a76; --far: #1b4670; --near: #0f2447; --hills: #151c47; }
[data-hour="5"] { --zenith: #2b3a7c; --horizon: #d78fa0; --far: #4a7a98; --near: #1c4f63; --hills: #3c407a; }
[data-hour="6"] { --zenith: #6e9fd0; --horizon: #ffd79a; --far: #74aebb; --near: #2b7186; --hills: #6a7fa8; }

stop { transition: stop-color 1.4s; }
.zenith { stop-color: var(--zenith); }
.horizon { stop-color: var(--horizon); }
.far-water { stop-color: var(--far); }
.near-water { stop-color: var(--near); }

.glide { transition: translate 1.4s ease-in-out; }
.stars { fill: #fdf0c4; opacity: 0.7; }
[data-hour="6"] .stars { opacity: 0; }
.far-hills, .near-hills { fill: var(--hills); transition: fill 1.4s; }
.far-hills { fill: color-mix(in srgb, var(--hills) 60%, var(--horizon)); }

.wave, .foam, .mist, .eddy { fill: none; stroke: white; stroke-linecap: round; }
.wave { stroke-width: 1.6; opacity: 0.16; }
.foam { stroke-width: 3; stroke-dasharray: 22 10; opacity: 0.5; }
.mist { stroke-width: 17; opacity: 0.13; }
.eddy { stroke-width: 3; opacity: 0.3; }

@media (prefers-reduced-motion: no-preference) {
  .wave { animation: drift 9s linear infinite; }
  .wave.slow { animation-duration: 14s; }
  .foam { animation: rush 0.8s linear infinite; }
  .mist { animation: sway 7s ease-in-out infinite alternate; }
  .eddy { animation: spin 4s linear infinite; }
  .firefly { animation: sway 5s ease-in-out infinite alternate; }
}

@keyframes drift { to { translate: -240px 0; } }
@keyframes rush { to { stroke-dashoffset: -32; } }
@keyframes sway { to { translate: -36px 0; } }
@keyframes spin { to { rotate: -360deg; } }
