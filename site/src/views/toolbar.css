.toolbar { display: flex; align-items: center; gap: 8px; padding: 10px 14px; }
.covers[aria-pressed="true"] { background: #1b6fc2; border-color: #1b6fc2; color: #fff; }
