.controls { display: flex; align-items: center; gap: 14px; padding: 12px 14px; }
button { flex: none; width: 6.2em; }
input { flex: 1; min-width: 0; }
span { flex: none; width: 8.2em; font-weight: 700; font-variant-numeric: tabular-nums; text-align: right; }
