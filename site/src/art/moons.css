.moons { display: block; width: var(--moons, 7.5rem); margin: auto; fill: none; stroke: #a87a1c; stroke-width: 1.3; }
.moons .full { fill: #efb944; }
