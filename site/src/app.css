/* Where these go, in each shape of window, is in layouts.css. */
.app { background: var(--desk) }
.masthead { color: #fff8e8 }
h1 { flex: 1; margin: 0; font-size: clamp(1.15rem, 2.3vw, 1.7rem); white-space: nowrap; color: inherit }

.help { display: grid; place-content: center; width: 36px; height: 36px; color: inherit }
.help :global(svg) { width: 24px; height: 24px }

nav { display: flex; gap: 4px }

nav button {
  flex: 1;
  display: grid;
  justify-content: center;
  justify-items: center;
  gap: 0;
  min-width: 0;
  padding: 5px 0;
  border-radius: 8px;
  font-size: 0.85rem;
  font-weight: 600;
  line-height: 1.15;
  color: inherit;
  background: rgb(255 255 255 / 0.08);
}

nav button :global(.stars) { font-size: 0.72rem }
nav button:not([aria-current="true"]) { --gold: #ffd66b }
nav button:hover { background: rgb(255 255 255 / 0.18) }
nav button[aria-current="true"] { --gold: #a86c00; background: #fff8e8; color: #173e45 }
.masthead :focus-visible { outline-color: #ffd66b }

/* In a small picture, only the sky has room for a caption. */
.captions { position: absolute; inset: 6px 0 auto; display: grid; justify-items: center }

.captions p {
  margin: 0;
  padding: 2px 14px;
  border-radius: 99px;
  font-size: clamp(0.8rem, 1.4vw, 1.05rem);
  font-weight: 700;
  color: #3a2b33;
  background: #ffd21f;
}

.clipboard {
  position: relative;
  padding: calc(var(--frame) + 6px) var(--frame) var(--frame);
  border-radius: calc(var(--frame) + 6px);
  background: #b07f4f;
}

/* The clip shrinks with the frame. */
.clipboard::before {
  content: "";
  position: absolute;
  z-index: 1;
  inset: -5px calc(50% - 5 * var(--frame) - 8px) auto;
  height: calc(2 * var(--frame) + 10px);
  border-radius: 10px 10px 5px 5px;
  background: linear-gradient(#e8ebee, #9aa3ab);
  box-shadow: 0 2px 3px rgb(0 0 0 / 0.35);
}

.paper { border-radius: 6px; background: var(--paper) }
.paper > :global(*) { flex: none; margin: 0 }

.paper > .dateline {
  margin-bottom: -10px;
  font-size: 0.75rem;
  font-weight: 700;
  letter-spacing: 0.07em;
  text-transform: uppercase;
  color: var(--primary-text);
}
