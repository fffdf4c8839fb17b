.haze { transition: opacity 0.4s; }
.gust { fill: none; stroke: #c8efff; stroke-width: 3; stroke-linecap: round; stroke-linejoin: round; opacity: 0.8; }
.streams { stroke-width: 2; stroke-dasharray: 26 42; }
.sheet { fill: #4aa8ff; fill-opacity: 0.3; stroke: #7cc4ff; stroke-width: 4; stroke-linejoin: round; }
.folds { fill: none; stroke: #fff; stroke-opacity: 0.4; stroke-width: 3; stroke-linecap: round; }
.hem { stroke: #3f95e6; stroke-width: 8; stroke-linecap: round; }

@media (prefers-reduced-motion: no-preference) {
  .streams { animation: blow 1.3s linear infinite; }
  .through .streams { animation-duration: 0.7s; }
  .sheet { animation: unroll 0.25s ease-out; }
}

@keyframes blow {
  from { transform: translateX(-6px); opacity: 0; }
  35%, 65% { opacity: 1; }
  to { transform: translateX(34px); opacity: 0; }
}

@keyframes unroll { from { transform: scaleY(0.1); } }
