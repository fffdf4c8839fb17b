.road {
  display: grid;
  grid-template-columns: repeat(3, 1fr);
  gap: 2%;
  align-items: center;
  aspect-ratio: 1000 / 172;
  padding: 0 2%;
  overflow: clip;
  background: linear-gradient(#b8683f 0 4%, #dd9f6c 4% 81%, #c98551 81%);
  color: #2a160b;
  transition: filter 0.9s;
}

.night { filter: brightness(0.55); }
.night .bicycle { translate: 340% 0; pointer-events: none; }

.bicycle { position: relative; --arrival: 1.8s; }
.bicycle:nth-child(2) { --arrival: 1.4s; }
.bicycle:nth-child(3) { --arrival: 1s; }
.bicycle p { margin: 2px 0 0; font-size: 0.85rem; text-align: center; white-space: nowrap; }
.dear b { text-decoration: line-through; }
.quiet { grid-column: 1 / -1; margin: 0 10% 2%; font: italic 1.15rem var(--font-heading); text-align: center; }

.load {
  position: absolute;
  top: 9%;
  left: -4%;
  width: 60%;
  display: grid;
  grid-template-columns: repeat(3, 1fr);
}

.load button {
  grid-row: 1;
  min-height: 0;
  padding: 0;
  background: none;
  cursor: grab;
  touch-action: none;
  transition: scale 0.15s;
}

.load :global(svg) { display: block; width: 100%; height: auto; }
.load button:hover { scale: 1.1; }
.load button[aria-pressed="true"] { scale: 1.25; z-index: 1; filter: drop-shadow(0 0 3px #fff) drop-shadow(0 0 3px #fff); }

@media (prefers-reduced-motion: no-preference) {
  .bicycle { animation: roll-in var(--arrival) ease-out; }
  .night .bicycle { transition: translate var(--arrival) ease-in; }
}

@keyframes roll-in { from { translate: -330% 0; } }

/* Three bicycles abreast would leave the bunches too small for a finger. */
@media (width < 620px) {
  .road { display: flex; flex-wrap: wrap; justify-content: center; gap: 2px 3%; aspect-ratio: auto; min-height: 110px; padding: 10px 3% 4px; background: #dd9f6c; }
  .bicycle { width: 47%; }
  .bicycle p { white-space: normal; }
  .quiet { margin: 0; font-size: 1rem; }
}
