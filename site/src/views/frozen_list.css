.agenda li { gap: 0.7rem; }
button { flex: none; min-height: 2.75rem; }
.day { white-space: nowrap; }
