div { display: flex; flex-wrap: wrap; justify-content: center; gap: 8px; margin: 16px 0 0; }
