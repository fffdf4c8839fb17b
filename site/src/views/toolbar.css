.toolbar { display: flex; align-items: center; gap: 8px; min-height: 62px; padding: 6px 14px; }
p { flex: 1; margin: 0; font-size: 0.88rem; line-height: 1.3; }
button { flex: none; }
.covers[aria-pressed="true"] { background: #1b6fc2; border-color: #1b6fc2; color: #fff; }

@media (width < 620px) {
  .toolbar { flex-wrap: wrap; padding: 8px 12px 12px; }
  p { flex-basis: 100%; min-height: 3.9em; }
  button { flex: 1 0 auto; }
}

/* On a phone that's held sideways, the yard is pinned by its foot. Beside the buttons, the advice
   would grow tall as a bunch was picked up, and push the shelves out from under the finger. */
@media (width >= 900px) and (height < 430px) {
  .toolbar { flex-wrap: wrap; justify-content: end; row-gap: 4px; }
  p { flex-basis: 100%; min-height: 2.6em; }
}
