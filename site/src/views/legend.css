ul { display: flex; flex-wrap: wrap; justify-content: center; gap: 4px 22px; margin: 10px 12px 0; padding: 0; list-style: none; }
li { display: flex; flex-wrap: wrap; align-items: center; gap: 8px; margin: 0; font-size: 0.78rem; color: var(--muted-foreground); }
.entry { display: flex; align-items: center; gap: 4px; }
.entry i { display: grid; place-items: center; width: 17px; height: 17px; padding: 0; border-radius: 50%; font-size: 0.65rem; font-style: normal; line-height: 1; }
.gas { background: radial-gradient(#d27cf5, #d27cf530 75%); }
.entry .shutter { width: 8px; border-radius: 2px; background: #1f8ab5; }

/* Here the key can be the last thing on the page. */
@media (width >= 900px) {
  ul { padding-bottom: 10px; }
}
