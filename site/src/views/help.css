.help { width: min(760px, 100vw - 24px); max-width: none; }
h2 { font-family: var(--font-heading); font-size: 1.5rem; outline: none; }

.stages { display: flex; flex-wrap: wrap; justify-content: space-evenly; row-gap: 8px; margin: 12px 0; padding: 10px 0; border-radius: 12px; background: #4d382f; list-style: none; }
.stages li { display: grid; justify-items: center; gap: 4px; margin: 0; font-size: 0.8rem; }
.stages :global(svg) { width: min(64px, 13vw); }

.lessons { display: grid; grid-template-columns: repeat(auto-fit, minmax(min(250px, 100%), 1fr)); gap: 10px 24px; margin: 12px 0; }
.lessons > div { display: block; }
dt { font-weight: 700; color: var(--primary-text); }
dd { margin: 0; font-size: 0.88rem; line-height: 1.4; }
footer { display: flex; flex-wrap: wrap; justify-content: space-between; gap: 8px; }
