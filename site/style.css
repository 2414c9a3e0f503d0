@import "stet/look";
@import "./layouts.css";

@palette { color: #1f6f78; gray: warm }

:root {
  --radius: 10px;
  --font-size: 15px;
  --font-heading: "Iowan Old Style", "Palatino Linotype", Palatino, Georgia, "Liberation Serif", serif;
  --desk: #17454d;
  --paper: #fffaf0;
  --tile: #f1e8d6;
  --gold: #a86c00;
  --right: #19724f;
  --wrong: #b52c20;
}

/* A place's color, a darker one that can be read on white, and how its roof leans when it's lifted. */
.place-lawn { --place: #8d8577; --place-ink: #5f584c }
.place-rose { --place: #e0556b; --place-ink: #b52c47; --tilt: -5deg }
.place-sun { --place: #f0ae2b; --place-ink: #946000; --tilt: 4deg }
.place-fern { --place: #35a07c; --place-ink: #19724f; --tilt: -3deg }
.place-moon { --place: #6a79dd; --place-ink: #4450b5; --tilt: 5deg }
[class*="place-"] { --place-text: var(--place-ink) }

@media (prefers-color-scheme: dark) {
  :root { --desk: #0e2428; --paper: #22282a; --tile: #343c3f; --gold: #ffd66b; --right: #7fdcb0; --wrong: #ff9f94 }
  [class*="place-"] { --place-text: color-mix(in srgb, var(--place) 65%, white) }
}

/* What the clipboard's panels have in common. */
.paper h2 { font: 700 1.6rem / 1.15 var(--font-heading); outline: none }
.paper fieldset { min-width: 0; margin: 0; padding: 0; border: 0 }
.main-action { flex: 1; min-height: 46px; padding-inline: 8px; font-size: 1rem; white-space: nowrap }
.stars { color: var(--gold) }
.unearned { opacity: 0.5 }

/* A number that was given and is wrong. It's ringed, so that this doesn't rest on color. */
.mistaken { padding-inline: 0.3em; border: 1.5px solid; border-radius: 99px; color: var(--wrong) }

/* A radio button that looks like a tile. */
.choice {
  position: relative;
  display: flex;
  flex-direction: column;
  align-items: center;
  justify-content: center;
  gap: 0;
  border-radius: 8px;
  font-weight: 600;
  background: var(--tile);
}

.choice input { position: absolute; inset: 0; width: 100%; height: 100%; margin: 0; opacity: 0; cursor: pointer }
.choice:hover { box-shadow: inset 0 0 0 2px var(--border) }
.choice:has(:focus-visible) { outline: 2px solid var(--foreground); outline-offset: 1px; z-index: 1 }

/* High contrast would drop the colors that show which tile is picked. */
.choice:has(:checked) { forced-color-adjust: none }

/* A panel's buttons. Where they stick to its foot, what takes the focus is scrolled this far clear. */
:root { --clear-of-actions: 62px }
.actions { bottom: 0; z-index: 1; display: flex; gap: 6px; padding-block: 6px; background: var(--paper) }
