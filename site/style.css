@import "stet/look";

@palette { color: #2c6e3c; gray: warm }

:root {
  --font-heading: "Iowan Old Style", "Palatino Linotype", Georgia, "Liberation Serif", serif;
  --radius: 10px;
  --card: light-dark(#fff, #26211c);
}

html, body { background: light-dark(#f7efdc, #0f0d0b); }

.page { max-width: 1500px; margin: 0 auto; padding: 0 20px 20px; }
.unreadable { margin: 0 0 10px; }

/* The yard is as wide as it can be while all of it stays in the window, but a short window doesn't
   shrink it below 700px. */
.spread {
  display: grid;
  grid-template-columns: minmax(0, max(700px, (100dvh - 190px) * 1.42)) clamp(330px, 30vw, 380px);
  justify-content: center;
  align-items: start;
  gap: 20px;
}

/* The yard stays in the window while a long list of orders is scrolled. It's pinned by its foot, so
   that a short window loses the roof and not the buttons, and in a taller one its least height holds
   it at the top. The key hangs below without counting, and the margin undoes the page's padding. */
@media (width >= 900px) {
  .in-sight {
    position: sticky;
    bottom: 0;
    align-self: end;
    display: grid;
    grid-template: max-content 0 / minmax(0, 1fr);
    align-items: start;
    min-height: min(100% + 20px, 100dvh - 8px);
    margin-bottom: -20px;
  }
}

.yard {
  overflow: clip;
  border-radius: 16px;
  background: var(--card);
  box-shadow: 0 2px 14px #3a24101f;
  user-select: none;
}

/* A label in the color of a stage. */
.stage { padding: 1px 7px; border-radius: 5px; color: #21180a; font-weight: 600; }
.stage.green { background: #2f7d33; color: #fff; }
.stage.turning { background: #b7d548; }
.stage.yellow { background: #ffdf3d; }
.stage.spotted { background: #e39a35; }
.stage.spoiled { background: #2a1a12; color: #f0d9c4; }

@media (width < 900px) {
  .page { padding: 0 0 20px; }
  .spread { grid-template-columns: minmax(0, 1fr); }
  .yard { border-radius: 0; }
}
