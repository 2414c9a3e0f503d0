.marks { display: flex; gap: 5px; padding: 0; list-style: none }

.marks li {
  flex: 1;
  display: grid;
  justify-items: center;
  margin: 0;
  padding: 6px 0;
  border-top: 4px solid var(--place);
  border-radius: 8px;
  background: var(--tile);
}

.tower, small { display: flex; align-items: center; gap: 3px; white-space: nowrap }
.tower { font-size: 0.85rem; font-weight: 700; color: var(--place-text) }
strong { font: 700 1.9rem / 1.1 var(--font-heading) }
small { font-size: 0.75rem; font-weight: 600; color: var(--right) }
.wrong small { color: var(--wrong) }

.unsaved { font-size: 0.9rem; font-weight: 700; color: var(--wrong) }

/* The heading takes the focus, and brings the warning into sight with it. */
h2:has(+ .unsaved) { scroll-margin-bottom: 60px }

.reward { display: grid; justify-items: center; text-align: center }
.reward p { margin: 0 }
.reward :global(.stars) { font-size: 3.2rem; line-height: 1.2; color: #f0ae2b }

@media (prefers-reduced-motion: no-preference) {
  .reward :global(.stars) { animation: pop 0.7s cubic-bezier(0.3, 1.8, 0.5, 1) }
}

@keyframes pop { from { transform: scale(0.2); opacity: 0 } }
