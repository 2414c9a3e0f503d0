/* The clipboard is always under the castle or to its right, so a notice at the top left is clear of it as
   long as it's no taller than the castle. */
.link-notice { --toasts-inset: 4px auto auto 4px; width: 220px; font-size: 0.8rem }
.link-notice :global(.toast) { max-height: calc(var(--stage-limit) - 4px); margin: 0; overflow-y: auto; align-items: safe center }

/* It gets out of the way of the walkers, and comes back when they stop. */
.out-of-the-way :global(.toast) { visibility: hidden }

/* `notify` gives the toast a blank button only so that it can be taken back. Nobody should see that, or
   the <kbd> in which the widget tells someone at a keyboard that F8 reaches it. */
.link-notice :global(.toast > :is(button:empty, kbd)) { display: none }
