.sky { fill: #9fd8ef; transition: fill 0.6s; }
.cloudy .sky { fill: #bcd3dc; }
.rainy .sky { fill: #8fa5b3; }
.sun { fill: #ffe17a; stroke: #fff6cf88; stroke-width: 12; }
.rainy .sun { opacity: 0.25; }
.moon { fill: #f4f1dc; r: 12px; }
.clouds { fill: #fff; opacity: 0.95; transition: opacity 0.6s; }
.sunny .clouds { opacity: 0; }
.rainy .clouds { fill: #d3dce2; }
.far-hills { fill: #7fb3a0; }
.near-hills { fill: #69a862; }
.terraces { fill: none; stroke: #8cc276; stroke-width: 12; }
.garden { fill: #4c8f4e; }
.trunk { fill: #93a352; }
.leaf { fill: #2c6e3c; stroke: #7cba62; stroke-width: 1.5; }
.night { fill: #101a42; transition: opacity 0.15s linear; }
.rain { stroke: #fff; stroke-opacity: 0.55; stroke-width: 1.5; stroke-dasharray: 14 46; }

@media (prefers-reduced-motion: no-preference) {
  .rain { animation: fall 0.4s linear infinite; }
}

/* The rain moves along its own slant by one dash and gap, so that the loop has no seam. */
@keyframes fall { from { transform: translate(6.7px, -59.6px); } }
