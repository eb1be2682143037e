.note {
  display: flex;
  flex: 1 0 auto;
  align-items: center;
  justify-content: start;
  gap: 0.35rem;
  max-width: 100%;
  height: var(--line);
  padding: 0;
  outline-offset: -2px;
  font: inherit;
  white-space: nowrap;
}

.note b { overflow: hidden; font-weight: 600; text-overflow: ellipsis; }
.note:hover b { text-decoration: underline; }
.note :global(.tag) { margin-inline-start: auto; }
.note:not(:only-child) .muted { display: none; }
:global(.margin:has(> :nth-child(3))) .food-icon { display: none; }
.problem { color: var(--buy); font-style: italic; line-height: 1.1; white-space: normal; }

/* A food and its warning share a row, so that the warning isn't scrolled out of sight. */
:global(.margin):has(> .problem:nth-child(2):last-child) { flex-wrap: nowrap; }
.note:first-child:has(+ .problem:last-child) { flex-shrink: 1; min-width: 0; }
.problem:nth-child(2):last-child { flex: 1 0 3.25rem; }

/* A phone has no room for them side by side, so the amount and the tag go under the name. */
@media (max-width: 40rem) {
  .note:not(.problem) {
    display: grid;
    grid-template-columns: auto auto;
    align-content: center;
    justify-content: space-between;
    gap: 0 0.35rem;
    line-height: 1.05rem;
    text-align: start;
  }

  .note .food-icon { display: none; }
  .note b { grid-column: span 2; }
  .note .muted, .note:not(:only-child) .muted { display: block; }
  .note :global(.tag) { grid-column: 2; overflow: hidden; max-width: 100%; line-height: inherit; text-overflow: ellipsis; }
  .note:first-child:has(+ .problem:last-child) { min-width: 5rem; }
}
