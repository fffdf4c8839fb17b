.week-end { grid-template-rows: auto 1fr; row-gap: 10px; }
.week-end > :global(.yard) { grid-area: 1 / 1 / span 2; }

.earnings { padding: 14px 16px; border-radius: 16px; background: var(--card); box-shadow: 0 2px 14px #3a24101f; }
h2 { margin: 0; font-size: 1.3rem; outline: none; }
p { margin: 0; font-size: 0.86rem; color: var(--muted-foreground); }
p b { font: 700 2.2rem / 1.2 var(--font-heading); color: var(--primary-text); }
.row { margin-top: 12px; }

dl { display: block; margin: 0 0 6px; font-size: 0.86rem; }
dl > div { display: flex; justify-content: space-between; gap: 8px; }
dd { margin: 0; font-variant-numeric: tabular-nums; white-space: nowrap; }

.stars { display: flex; gap: 16px; margin: 4px 0 8px; padding: 0; list-style: none; font-size: 0.82rem; }
.stars li { display: flex; align-items: center; gap: 4px; margin: 0; color: var(--muted-foreground); }
.stars :global(svg) { width: 26px; height: 26px; stroke-width: 1.5; }
.won :global(svg) { fill: #ffd21f; stroke: #c48a00; }

.outcomes { --row-background: var(--card); margin: 0; padding: 0; border-radius: 16px; background: var(--card); font-size: 0.84rem; }
.outcomes :global(:is(td, th)) { height: auto; padding: 4px 6px; }
.outcomes :global(td:nth-child(2)) { white-space: normal; }
.short { color: light-dark(#9a4a12, #f0b27a); }

@media (width < 900px) {
  .week-end > :global(.yard) { grid-area: auto; }
  .earnings, .outcomes { margin: 0 12px; }
}
