/* There's room for three, so that nothing below jumps about as they come and go. */
.call-outs:not(.sr-only) { display: grid; gap: 4px; grid-template-rows: repeat(3, 2.3em) }

.call-outs p {
  margin: 0;
  padding: 0.4em 10px;
  border-left: 5px solid var(--place);
  border-radius: 6px;
  font-weight: 600;
  white-space: nowrap;
  background: var(--tile);
}

progress { height: 10px }

/* On a phone on its side, the clipboard is narrow. See app.css. */
@media (min-width: 640px) and (max-width: 899px) and (orientation: landscape) and (max-height: 560px) {
  /* The heading takes two lines when it's paused, and the button mustn't move. */
  :global(.paper) h2 { display: grid; place-items: center; height: 2.3em; font-size: 1rem; text-align: center }
  label { order: 1; gap: 2px; font-size: 0.75rem }
  .tip { display: none }
  .call-outs:not(.sr-only) { gap: 3px; grid-template-rows: repeat(3, 2.8em); font-size: 0.82rem }
  .call-outs p { display: grid; align-items: center; padding: 0 5px; line-height: 1.2; white-space: normal }
}

/* In an upright window, Pause goes beside the heading, to leave room for the words. See app.css. */
@media (orientation: portrait) and (max-height: 899px) {
  :global(.spelling-out .paper) {
    h2 { font-size: 0.95rem }
    button { grid-area: 1 / 2 / 3; align-self: start; width: 6.5em; min-height: 44px; padding-inline: 0 }
    label { gap: 2px; font-size: 0.75rem; line-height: 1.2 }
    .call-outs, .tip { grid-column: 1 / 3; margin-top: 8px }
    .call-outs { gap: 3px; grid-template-rows: repeat(3, clamp(1.6em, 4.6dvh, 2.3em)) }
    .call-outs p { display: grid; align-items: center; padding-block: 0 }
    .tip { font-size: 0.82rem }
  }
}
