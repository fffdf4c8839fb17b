header { display: flex; flex-wrap: wrap; align-items: center; gap: 8px 24px; padding: 10px 0; }
hgroup { flex: 1; display: block; min-width: min-content; }
hgroup > * { white-space: nowrap; }
h1 { margin: 0; font-size: 1.7rem; line-height: 1.1; color: var(--primary-text); }
hgroup p, dt { margin: 0; font-size: 0.8rem; color: var(--muted-foreground); }

.days { display: flex; gap: 2px; margin: 0; padding: 0; list-style: none; }
.days li { display: grid; justify-items: center; width: 44px; margin: 0; padding: 4px 0; border-radius: 9px; font-size: 0.78rem; }
.days .past { opacity: 0.4; }
.days [aria-current] { background: #2c6e3c; color: #fff; font-weight: 700; }
.weather { display: flex; font-size: 1.1rem; }
.sunny { color: #d48600; }
.rainy { color: #3a86c8; }
[aria-current] .weather { color: #ffe17a; }

dl { display: flex; gap: 22px; margin: 0; }
dl > div { display: block; }
dd { margin: 0; font-size: 1.05rem; font-weight: 700; font-variant-numeric: tabular-nums; white-space: nowrap; }

@media (width < 1360px) {
  header, dl { column-gap: 12px; }
  .days li { width: 35px; }
}

/* One row would wrap by itself as the figures grew, and move the shelves under the pointer. */
@media (width < 1200px) {
  .days { order: 1; width: 100%; justify-content: space-between; }
  .days li { width: 44px; }
}

@media (width < 900px) {
  header { padding: 10px 12px; gap: 6px 12px; }
  h1 { font-size: 1.45rem; }
  dl { order: 2; width: 100%; justify-content: space-between; }
}

@media (width < 520px) {
  dl { display: grid; grid-template-columns: 1fr 1fr; row-gap: 2px; }
}
