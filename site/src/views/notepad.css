.notepad {
  --line: 1.875rem;
  --writing: 52%;
  position: relative;
  font-size: 0.9375rem;
  background: repeating-linear-gradient(
    transparent 0 calc(var(--line) - 1px),
    var(--rule) calc(var(--line) - 1px) var(--line)
  );
}

textarea,
.shadow {
  box-sizing: border-box;
  padding: 0 0.5rem 0 1.25rem;
  font: inherit;
  line-height: var(--line);
  white-space: pre-wrap;
  overflow-wrap: break-word;
}

textarea {
  position: absolute;
  inset: 0 auto 0 0;
  width: var(--writing);
  min-width: 0;
  height: 100%;
  max-height: none;
  field-sizing: fixed;
  overflow: hidden;
  resize: none;
  border: 0;
  border-radius: 0;
  background: none;
  box-shadow: 1px 0 var(--margin-rule);
  outline: 0;
}

textarea:focus {
  background: color-mix(in srgb, var(--primary) 5%, transparent);
  box-shadow: inset 3px 0 var(--primary), 1px 0 var(--margin-rule);
}

ol {
  box-sizing: border-box;
  min-height: calc(11 * var(--line));
  margin: 0;
  padding: 0 0 var(--line);
  list-style: none;
}

li {
  display: grid;
  grid-template-columns: var(--writing) minmax(0, 1fr);
  margin: 0;
}

.shadow {
  min-height: var(--line);
  visibility: hidden;
}

/* It takes its height from the line, and scrolls if a line names more foods than fit. */
.margin {
  display: flex;
  flex-wrap: wrap;
  align-content: start;
  gap: 0 0.6rem;
  height: 0;
  min-height: 100%;
  padding: 0 0.75rem;
  overflow: hidden auto;
  scrollbar-width: thin;
  font-size: 0.8125rem;
}

@media (max-width: 40rem) {
  /* A phone zooms in on a field whose text is any smaller. */
  .notepad { --line: 2.375rem; font-size: 1rem; }
  textarea, .shadow { padding-left: 0.75rem; }
  .margin { padding: 0 0.5rem; }
}
