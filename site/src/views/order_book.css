aside, section { display: grid; grid-template-columns: minmax(0, 1fr); gap: 6px; }
section { margin-top: 8px; padding-top: 10px; border-top: 2px dashed var(--border); }
h2 { margin: 6px 2px 0; font-size: 1.1rem; line-height: 1.2; }
h2:first-child { margin-top: 0; }
h2 small { margin-left: 4px; font: 400 0.8rem var(--font-sans); color: var(--muted-foreground); }

article {
  display: flex;
  align-items: center;
  justify-content: space-between;
  gap: 8px;
  padding: 7px 12px;
  border: 2px solid transparent;
  border-radius: 10px;
  background: var(--card);
  box-shadow: 0 1px 4px #3a24101c;
  font-size: 0.86rem;
}

article.keen { border-color: var(--primary); }
h3 { margin: 0; font: 700 0.92rem / 1.3 var(--font-sans); }
h3 small { font: italic 400 0.85rem var(--font-heading); color: var(--muted-foreground); }
p { margin: 0; }
.day { margin: 2px 2px 0; font-size: 0.9rem; font-weight: 600; line-height: 1.2; }
.wish { margin: 2px 0; }
.progress { font-size: 0.78rem; color: light-dark(#9a4a12, #f0b27a); }
.progress.enough { color: var(--primary-text); }
.sell { flex: none; background: #ffd93b; color: #2a1f05; font-weight: 700; }

.set-aside { flex: none; min-width: 5.6em; padding-inline: 8px; font-size: 0.82rem; }
.set-aside:enabled { background: #fff3d6; border-color: #b98a3c; color: #2a1f05; }
.note { margin: 0 2px; font-size: 0.78rem; color: var(--muted-foreground); }

.stamp {
  display: flex;
  align-items: center;
  gap: 3px;
  padding: 2px 8px;
  border: 2px solid;
  border-radius: 6px;
  rotate: -8deg;
  color: var(--primary-text);
  font-weight: 700;
}

@media (prefers-reduced-motion: no-preference) {
  .stamp { animation: stamp 0.25s ease-in; }
}

@keyframes stamp { from { scale: 2; opacity: 0; } }

@media (width < 900px) {
  aside { padding: 0 12px; }
}
