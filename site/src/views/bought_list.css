.agenda li { flex-wrap: wrap; gap: 0.4rem; padding-inline-end: 0.5rem; }
.food-icon { margin-inline-end: 0.3rem; }
li > button { flex: none; color: var(--muted-foreground); }
form, p { flex-basis: 100%; margin: 0 0.75rem 0 0; }
