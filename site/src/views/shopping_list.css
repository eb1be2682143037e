h3 {
  padding: 0.9rem 1.25rem 0.2rem;
  color: var(--have);
  font-family: inherit;
  break-after: avoid;
}

ul { margin: 0; padding: 0; list-style: none; }
li {
  display: flex;
  flex-wrap: wrap;
  align-items: center;
  margin: 0;
  padding-inline-end: 0.5rem;
  border-bottom: 1px solid var(--rule);
  break-inside: avoid;
}

li > button { flex: none; color: var(--muted-foreground); }

label {
  display: flex;
  align-items: center;
  flex: 1;
  gap: 0.6rem;
  min-width: 0;
  padding: 0.45rem 0.5rem 0.45rem 1.25rem;
  font-weight: 400;
  cursor: pointer;
}

label:hover { background: color-mix(in srgb, var(--primary) 5%, transparent); }
label input { flex: none; margin: 0; }
.food-icon { font-size: 1.15rem; }

.what {
  display: flex;
  flex: 1;
  flex-wrap: wrap;
  align-items: baseline;
  gap: 0 0.5rem;
  min-width: 0;
  overflow-wrap: anywhere;
}

b { font-size: 0.95rem; font-weight: 600; }
small { margin: 0; color: var(--muted-foreground); }
.how-many { max-width: 45%; font-weight: 600; text-align: end; }

label:has(:checked) :is(b, .how-many) {
  color: var(--muted-foreground);
  font-weight: 400;
  text-decoration: line-through;
}

.got { flex-basis: 100%; padding: 0 0.75rem 0.5rem 2.9rem; }
.got input { width: min(100%, 14rem); }
.got p { margin-top: 0.25rem; font-size: 0.875rem; }

footer {
  display: flex;
  align-items: center;
  gap: 1rem;
  padding: 0.8rem 1.25rem;
  color: var(--muted-foreground);
}

footer button { margin-inline-start: auto; }

.alert { margin: 0.75rem 1.25rem 0; overflow-wrap: anywhere; }
