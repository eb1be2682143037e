.title {
  width: 100%;
  height: 2rem;
  min-height: 0;
  padding: 0;
  border: 0;
  border-radius: 2px;
  background: none;
  box-shadow: none;
  font: 600 1.4rem var(--font-heading);
}

select { width: auto; }


.note {
  display: flex;
  flex: 1 0 auto;
  align-items: center;
  justify-content: start;
  gap: 0.35rem;
  max-width: 100%;
  height: var(--line);
  padding: 0;
  outline-offset: -2px;
  font: inherit;
  white-space: nowrap;
}

.note b { overflow: hidden; font-weight: 600; text-overflow: ellipsis; }
.note:hover b { text-decoration: underline; }
.note .tag { margin-inline-start: auto; }
.note:not(:only-child) .muted { display: none; }
.problem { color: var(--buy); font-style: italic; line-height: 1.1; white-space: normal; }

@media (max-width: 40rem) {
  .title { font-size: 1.1rem; }
  .note :is(.muted, .food-icon) { display: none; }
}
