.scene { display: block; width: 100%; height: auto; }
.lifted { scale: 1.12; rotate: -7deg; filter: drop-shadow(0 0 6px #fff); }

@media (prefers-reduced-motion: no-preference) {
  .shelved { transition: translate 0.25s ease-out, scale 0.15s, rotate 0.15s; animation: land 0.3s ease-out; }
}

@keyframes land { from { scale: 1.3; opacity: 0; } }
