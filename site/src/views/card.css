.decision {
  display: grid;
  grid-template-columns: auto minmax(0, 1fr);
  gap: 0.1rem 0.9rem;
  margin: 0;
  padding: 0.9rem 1.1rem 1rem;
}

.picture {
  display: grid;
  grid-row: span 2;
  place-items: center;
  width: 2.75rem;
  height: 2.75rem;
  border-radius: 50%;
  background: var(--counter);
  font-size: 1.5rem;
}

h3 { font-size: 1.15rem; overflow-wrap: anywhere; }

.answers {
  display: flex;
  flex-wrap: wrap;
  grid-column: 2;
  align-items: center;
  gap: 0.5rem;
  margin-top: 0.55rem;
}

.answers :global(form) { flex: 0 1 13rem; margin: 0; }
.answers :global(p) { flex-basis: 100%; }

@media (max-width: 40rem) {
  .answers { grid-column: span 2; }
}
