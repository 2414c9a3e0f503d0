.app { min-height: 100dvh; display: flex; flex-direction: column; background: var(--desk) }

.masthead {
  display: flex;
  flex-wrap: wrap;
  align-items: center;
  gap: 8px 16px;
  padding: 10px 16px;
  color: #fff8e8;
}

h1 { flex: 1; margin: 0; font-size: clamp(1.15rem, 2.3vw, 1.7rem); white-space: nowrap; color: inherit }

.help { display: grid; place-content: center; width: 36px; height: 36px; color: inherit }
.help :global(svg) { width: 24px; height: 24px }

nav { display: flex; gap: 4px; flex: 1 0 100%; order: 1 }

nav button {
  flex: 1;
  display: grid;
  justify-content: center;
  justify-items: center;
  gap: 0;
  min-width: 0;
  padding: 5px 0;
  border-radius: 8px;
  font-size: 0.85rem;
  font-weight: 600;
  line-height: 1.15;
  color: inherit;
  background: rgb(255 255 255 / 0.08);
}

nav button :global(.stars) { font-size: 0.72rem }
nav button:not([aria-current="true"]) { --gold: #ffd66b }
nav button:hover { background: rgb(255 255 255 / 0.18) }
nav button[aria-current="true"] { --gold: #a86c00; background: #fff8e8; color: #173e45 }
.masthead :focus-visible { outline-color: #ffd66b }

/* On a phone, the castle stays in view while the clipboard scrolls beneath it. */
main { display: flex; flex-direction: column; gap: 12px; padding-bottom: 12px }
.stage { position: sticky; top: 0; z-index: 2; aspect-ratio: 7 / 5; max-height: 48dvh; width: 100% }

/* In a small picture, only the sky has room for a caption. */
.captions { position: absolute; inset: 6px 0 auto; display: grid; justify-items: center }

.captions p {
  margin: 0;
  padding: 2px 14px;
  border-radius: 99px;
  font-size: clamp(0.8rem, 1.4vw, 1.05rem);
  font-weight: 700;
  color: #3a2b33;
  background: #ffd21f;
}

.clipboard {
  position: relative;
  margin: 8px 10px 0;
  padding: 14px 8px 8px;
  border-radius: 14px;
  background: #b07f4f;
}

.clipboard::before {
  content: "";
  position: absolute;
  z-index: 1;
  inset: -5px calc(50% - 48px) auto;
  height: 26px;
  border-radius: 10px 10px 5px 5px;
  background: linear-gradient(#e8ebee, #9aa3ab);
  box-shadow: 0 2px 3px rgb(0 0 0 / 0.35);
}

.paper {
  display: flex;
  flex-direction: column;
  gap: 14px;
  height: 100%;
  padding: 20px 16px 16px;
  border-radius: 6px;
  background: var(--paper);
}

.paper > :global(*) { flex: none; margin: 0 }

.paper > .dateline {
  margin-bottom: -10px;
  font-size: 0.75rem;
  font-weight: 700;
  letter-spacing: 0.07em;
  text-transform: uppercase;
  color: var(--primary-text);
}

@media (min-width: 640px) and (orientation: landscape) {
  .app { height: 100dvh }

  /* A second row would push the foot of the picture out of a short window. */
  .masthead { flex-wrap: nowrap }
  nav { flex: 0 1 420px; order: 0 }

  main {
    flex: 1;
    min-height: 0;
    display: grid;
    grid-template: minmax(0, 1fr) auto / minmax(0, 1fr) clamp(310px, 28vw, 380px);
    gap: 0 14px;
    padding: 0 16px 16px;
  }

  .stage { position: relative; aspect-ratio: auto; max-height: none; border-radius: 14px; overflow: hidden }
  .clipboard { grid-area: 1 / 2 / 3; min-height: 0; margin: 5px 0 0 }
  .paper { overflow-y: auto }
}

/* A phone on its side has no room for the replay under the castle. So it goes under the clipboard,
   and the castle stays in view while they scroll. */
@media (min-width: 640px) and (orientation: landscape) and (max-height: 560px) {
  .app { height: auto }
  .masthead { padding-block: 4px }
  main { --stage-height: calc(100dvh - 64px); grid-template-rows: var(--stage-height) auto }
  .stage { position: sticky; top: 8px; grid-area: 1 / 1 / 3; height: var(--stage-height) }
  .clipboard { grid-area: 1 / 2; contain: size }
  .paper { gap: 8px }

  /* The verdict is shown whole, so that one scroll goes on through it to the replay. */
  main:has(:global(.chart)) { grid-template-rows: auto auto }
  main:has(:global(.chart)) .clipboard { contain: none }
}

/* While the tourists walk, such a phone gives the castle all the width that it can. */
@media (min-width: 640px) and (max-width: 899px) and (orientation: landscape) and (max-height: 560px) {
  .watching { grid-template-columns: minmax(0, 1fr) 152px; column-gap: 8px; padding-inline: 8px }
  .watching .clipboard { padding: 10px 4px 4px; border-radius: 10px }
  .watching .clipboard::before { inset-inline: calc(50% - 28px); height: 18px }
  .watching .paper { gap: 8px; padding: 8px 6px 6px }
  .watching .dateline { display: none }
}

/* In an upright window, Pause and the spelled-out crossings fit under the castle and the masthead. What
   follows them is shorter than the masthead, so the page can't scroll far enough to put them behind the castle. */
@media (orientation: portrait) and (max-height: 899px) {
  .spelling-out { gap: 0; padding-bottom: 4px }
  .spelling-out .clipboard { padding: 10px 4px 4px; border-radius: 10px }
  .spelling-out .clipboard::before { inset-inline: calc(50% - 28px); height: 18px }
  .spelling-out .paper { display: grid; grid-template-columns: minmax(0, 1fr) auto; gap: 0 8px; padding: 10px 8px 8px }
  .spelling-out .dateline { display: none }
}
