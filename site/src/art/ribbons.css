svg { display: block; width: 100%; height: auto; background: #241a16; }
text { fill: #e8d6bb; font-size: 13px; }
.shelf { fill: #3b2a25; }
.shelf-name { text-anchor: end; }
.ribbon { shape-rendering: crispEdges; }
.dawn { stroke: #ffffff30; }
.now { stroke: #fff; stroke-width: 2.5; stroke-linecap: round; }

@media (width < 620px) {
  text { font-size: 20px; }
  .shelf-name { display: none; }
}
