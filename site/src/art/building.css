.wall { fill: #e3b98a; }
.back-wall { fill: #3b2a25; }
.mortar { fill: none; stroke: #000; stroke-opacity: 0.16; stroke-width: 2; }
.post { fill: #6a4830; }
.plank { fill: #93643c; }
.plank-top { fill: #c08d58; }
.eaves { stroke: #7c2f1e; stroke-width: 7; stroke-linecap: round; }
.sign { fill: #fbf1d8; stroke: #7c2f1e; stroke-width: 2; }
.sign-words { fill: #27552f; font: 700 18px var(--font-heading); letter-spacing: 2px; text-anchor: middle; }
.opening { fill: #d9f3ff; }
.flap { fill: #1f8ab5; stroke: #0e4a66; stroke-width: 2; transition: transform 0.3s ease-out; }
.flap circle { fill: #ffd54a; }
.flap.open { transform: translate(-8px, -6px) rotate(48deg); }
