.carried {
  --size: clamp(56px, 6.5vw, 96px);
  position: fixed;
  top: calc(var(--size) / -2);
  left: calc(var(--size) / -2);
  z-index: 10;
  width: var(--size);
  filter: drop-shadow(0 6px 6px #0007);
  pointer-events: none;
}
