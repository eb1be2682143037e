.done { display: grid; justify-items: center; gap: 0.15rem; margin: 0; font-size: 0.75rem; cursor: pointer; }
.done input { margin: 0; }
li:has(.done) .food-icon { display: none; }
li:has(:checked) b { color: var(--muted-foreground); font-weight: 400; text-decoration: line-through; }
