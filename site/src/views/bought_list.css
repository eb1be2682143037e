h3 { padding: 0.9rem 1.25rem 0.2rem; border-top: 2px solid var(--margin-rule); font-family: inherit; }
.agenda li { flex-wrap: wrap; gap: 0.4rem; padding-inline-end: 0.5rem; }
.food-icon { margin-inline-end: 0.3rem; }
li > button { flex: none; color: var(--muted-foreground); }
form, p { flex-basis: 100%; margin: 0 0.75rem 0 0; }
