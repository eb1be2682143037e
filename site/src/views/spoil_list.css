button { flex: none; min-height: 2.75rem; }
li:has(button) .food-icon { display: none; }
