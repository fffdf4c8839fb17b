section { margin-top: 12px; padding-top: 10px; border-top: 2px dashed var(--border); }
h2 { margin: 0; font-size: 1.1rem; }
p { margin: 0; font-size: 0.86rem; color: var(--muted-foreground); }

.weeks { --row-background: var(--card); margin: 4px 0; padding: 0; font-size: 0.86rem; }
.weeks :global(:is(td, th)) { height: auto; padding: 4px 6px; }
.weeks :global(tbody tr:last-child > *) { font-weight: 700; }
