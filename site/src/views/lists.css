.title {
  width: 100%;
  height: 2rem;
  min-height: 0;
  padding: 0;
  border: 0;
  border-radius: 2px;
  background: none;
  box-shadow: none;
  font: 600 1.4rem var(--font-heading);
}

select { width: auto; }

button.note:hover b { text-decoration: underline; }

.note {
  display: flex;
  justify-content: start;
  padding: 0;
  outline-offset: 0;
  font: inherit;
  flex: 1 0 auto;
  align-items: center;
  gap: 0.35rem;
}

.note b { font-weight: 600; }
.note .tag { margin-inline-start: auto; }
.problem { color: var(--buy); font-style: italic; }
