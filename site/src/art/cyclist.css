svg { display: block; width: 100%; height: auto; overflow: visible; stroke-linecap: round; stroke-linejoin: round; }
.shadow { fill: #0000002a; }
.tire { fill: none; stroke: #221a17; stroke-width: 4.5; }
.spokes { stroke: #f3e7cf; stroke-opacity: 0.7; }
.frame { fill: none; stroke: #1c2b33; stroke-width: 4; }
.pole { fill: none; stroke: #5b3a1e; stroke-width: 4; }
.leg { fill: none; stroke-width: 10; }
.far { filter: brightness(0.75); }
.shoes { stroke: #221a17; stroke-width: 5; }
.shirt { stroke-width: 19; }
.arm { fill: none; stroke: #5c3622; stroke-width: 6.5; }
.head { fill: #5c3622; }

/* The road sets --arrival, which is how long this rider takes to pull up. */
@media (prefers-reduced-motion: no-preference) {
  .spokes { animation: turn var(--arrival) ease-out; }
}

@keyframes turn { from { rotate: -900deg; } }
