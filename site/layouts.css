/* All that depends on the window's size is here. There are five layouts, and each changes the one
   that it's under:

     1. Stacked             any window
       2. Side by side      on its side, and 640 wide or more
         3. Short           and up to 560 high
           4. Narrow        and under 900 wide, while the tourists walk
       5. Spelling out      upright and under 900 high, while the crossings are spelled out

   app.stet gives <main> the classes `watching`, `spelling-out` and `reviewing`. A view's own sheet
   comes after this one, so it mustn't set what's set here with a selector that's as specific. */

:root {
  /* The stacked stage's shape, and the most of the window's height that it takes. */
  --stage-ratio: 7 / 5;
  --stage-limit: 48dvh;

  /* app.css draws the clipboard's frame and clip from this. Layouts 4 and 5 have the thin one. */
  --frame: 8px;
  --thin-frame: 4px;
}

/* 1. Stacked. The castle stays in view while the clipboard and the replay scroll beneath it. */
.app { min-height: 100dvh; display: flex; flex-direction: column }
.masthead { display: flex; flex-wrap: wrap; align-items: center; gap: 8px 16px; padding: 10px 16px }
nav { flex: 1 0 100%; order: 1 }
main { display: flex; flex-direction: column; gap: 12px; padding-bottom: 12px }
.stage { position: sticky; top: 0; z-index: 2; aspect-ratio: var(--stage-ratio); max-height: var(--stage-limit); width: 100% }
main > .clipboard { margin: 8px 10px 0 }
.paper { display: flex; flex-direction: column; gap: 14px; height: 100%; padding: 20px 16px 16px }
.replay { margin: 0 10px }

/* What takes the focus mustn't end up behind the castle. This is the stage's height, and some to spare. */
html { scroll-padding-top: calc(min(100.8vw / (var(--stage-ratio)), var(--stage-limit)) + 48px) }

/* 2. Side by side. The clipboard is to the castle's right, and scrolls by itself. The replay is under the castle. */
@media (orientation: landscape) and (min-width: 640px) {
  html { scroll-padding-top: 0 }
  .app { height: 100dvh }

  /* A second row would push the foot of the picture out of a short window. */
  .masthead { flex-wrap: nowrap }
  nav { flex: 0 1 420px; order: 0 }

  main {
    flex: 1;
    min-height: 0;
    display: grid;
    grid-template: minmax(0, 1fr) auto / minmax(0, 1fr) clamp(310px, 28vw, 380px);
    gap: 0 14px;
    padding: 0 16px 16px;
  }

  .stage { position: relative; aspect-ratio: auto; max-height: none; border-radius: 14px; overflow: hidden }
  main > .clipboard { grid-area: 1 / 2 / 3; min-height: 0; margin: 5px 0 0 }
  .paper { overflow-y: auto }
  .replay { margin: 12px 0 0 }

  /* A panel's buttons stay in reach however long it is, and what comes before them is scrolled clear. */
  .paper .actions { position: sticky; bottom: -16px }
  .paper > :has(~ .actions), .paper > :has(~ .actions) button { scroll-margin-bottom: var(--clear-of-actions) }

  /* 3. Short. A phone on its side has no room for the replay under the castle. So it goes under the
     clipboard, and the castle stays in view while they scroll. */
  @media (max-height: 560px) {
    .app { height: auto }
    .masthead { padding-block: 4px }
    main { --stage-height: calc(100dvh - 64px); grid-template-rows: var(--stage-height) auto }
    .stage { position: sticky; top: 8px; grid-area: 1 / 1 / 3; height: var(--stage-height) }
    main > .clipboard { grid-area: 1 / 2; contain: size }
    .paper { gap: 8px }

    /* The verdict is shown whole, so that one scroll goes on through it to the replay. */
    .reviewing { grid-template-rows: auto auto }
    .reviewing > .clipboard { contain: none }

    /* 4. Narrow. While the tourists walk, the castle gets all the width that it can. */
    @media (max-width: 899px) {
      .watching { --frame: var(--thin-frame); grid-template-columns: minmax(0, 1fr) 152px; column-gap: 8px; padding-inline: 8px }
      .watching .paper { padding: 8px 6px 6px }
      .watching .dateline, .watching .tip { display: none }

      /* The heading takes two lines when it's paused, and the button mustn't move. */
      .watching .paper h2 { display: grid; place-items: center; height: 2.3em; font-size: 1rem; text-align: center }
      .watching label { order: 1; gap: 2px; font-size: 0.75rem }
      .watching .spelled-out:not(.sr-only) { gap: 3px; grid-template-rows: repeat(3, 2.8em); font-size: 0.82rem }
      .watching .spelled-out p { display: grid; align-items: center; padding: 0 5px; line-height: 1.2; white-space: normal }
    }
  }
}

/* 5. Spelling out. Pause goes beside the heading, so that the words fit under the castle and the masthead. What
   follows them is shorter than the masthead, so the page can't scroll far enough to put them behind the castle. */
@media (orientation: portrait) and (max-height: 899px) {
  .spelling-out { --frame: var(--thin-frame); gap: 0; padding-bottom: 4px }
  .spelling-out .paper { display: grid; grid-template-columns: minmax(0, 1fr) auto; gap: 0 8px; padding: 10px 8px 8px }
  .spelling-out .dateline { display: none }
  .spelling-out .paper h2 { font-size: 0.95rem }
  .spelling-out button { grid-area: 1 / 2 / 3; align-self: start; width: 6.5em; min-height: 44px; padding-inline: 0 }
  .spelling-out label { gap: 2px; font-size: 0.75rem; line-height: 1.2 }
  .spelling-out .spelled-out, .spelling-out .tip { grid-column: 1 / 3; margin-top: 8px }
  .spelling-out .paper .spelled-out { gap: 3px; grid-template-rows: repeat(3, clamp(1.6em, 4.6dvh, 2.3em)) }
  .spelling-out .spelled-out p { display: grid; align-items: center; padding-block: 0 }
  .spelling-out .tip { font-size: 0.82rem }
}

/* Two details go by the room that there is, whatever the layout. In a small window, the briefing's
   button matters more than its row of heads. */
@media (max-width: 639px), (max-height: 660px) {
  .roll-call { display: none }
}

@media (min-width: 1000px) {
  .head-count { text-align: end }
}
