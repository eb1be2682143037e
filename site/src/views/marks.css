.ask { display: flex; flex-basis: 100%; align-items: center; gap: 0.5rem; }
p { flex: 1; min-width: 0; overflow-wrap: anywhere; }
button { flex: none; }

.marks {
  padding: 0.5rem 1.25rem;
  border-bottom: 1px solid var(--rule);
  color: var(--muted-foreground);
  font-size: 0.875rem;
}
