/* There's room for three, so that nothing below jumps about as they come and go. */
.spelled-out:not(.sr-only) { display: grid; gap: 4px; grid-template-rows: repeat(3, 2.3em) }

.spelled-out p {
  margin: 0;
  padding: 0.4em 10px;
  border-left: 5px solid var(--place);
  border-radius: 6px;
  font-weight: 600;
  white-space: nowrap;
  background: var(--tile);
}

progress { height: 10px }
