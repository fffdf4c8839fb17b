ol { display: flex; justify-content: space-between; gap: 2px; margin: 0; padding: 0; list-style: none; }
li { display: grid; justify-items: center; width: var(--day-width, 44px); margin: 0; padding: 4px 0; border-radius: 9px; font-size: 0.78rem; }
.past { opacity: 0.4; }
[aria-current] { background: #2c6e3c; color: #fff; font-weight: 700; }
.weather { display: flex; font-size: 1.1rem; }
.sunny { color: #d48600; }
.rainy { color: #3a86c8; }
[aria-current] .weather { color: #ffe17a; }
