.bunch { stroke-width: 1.3; stroke-linejoin: round; stroke-linecap: round; }
.stalk { fill: #7d8a3c; stroke: #3c4419; }
.shine { fill: none; stroke: #fff; stroke-opacity: 0.32; stroke-width: 2; }
.tip { stroke: #33230f; stroke-width: 4; }
.freckles { stroke: #4a2a10; stroke-width: 3.4; }
