header { display: flex; flex-wrap: wrap; align-items: center; gap: 8px 24px; padding: 10px 0; }
hgroup { flex: 1; display: block; min-width: min-content; }
hgroup > * { white-space: nowrap; }
h1 { margin: 0; font-size: 1.7rem; line-height: 1.1; color: var(--primary-text); }
hgroup p { line-height: 1.2; }
hgroup p, dt { margin: 0; font-size: 0.8rem; color: var(--muted-foreground); }

dl { display: flex; gap: 22px; margin: 0; }
dl > div { display: block; }
dd { margin: 0; font-size: 1.05rem; font-weight: 700; font-variant-numeric: tabular-nums; white-space: nowrap; }

@media (width < 1360px) {
  header, dl { column-gap: 12px; }
  .days { --day-width: 35px; }
}

/* One row would wrap by itself as the figures grew, and move the shelves under the pointer. */
@media (width < 1200px) {
  .days { order: 1; width: 100%; --day-width: 44px; }
}

@media (width < 900px) {
  header { padding: 10px 12px; gap: 6px 12px; }
  h1 { font-size: 1.45rem; }
  dl { order: 2; width: 100%; justify-content: space-between; }
}

@media (width < 520px) {
  dl { display: grid; grid-template-columns: 1fr 1fr; row-gap: 2px; }
}
