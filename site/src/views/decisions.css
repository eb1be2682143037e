.decisions { display: grid; grid-template-columns: minmax(0, 1fr); gap: 0.75rem; outline: 0; }
h2 { font-size: 1.4rem; }
h3 { font-family: inherit; }
ul { margin: 0; padding: 0; list-style: none; }
.cards { display: grid; grid-template-columns: minmax(0, 1fr); gap: 0.75rem; }

.nothing { border: 1.5px dashed var(--line-on-counter); border-radius: var(--radius); }

.decided li {
  display: flex;
  align-items: baseline;
  gap: 0.5rem;
  margin: 0;
  padding: 0.3rem 0;
}

.decided li::before { content: "✓"; color: var(--have); }
.decided span { flex: 1; }
