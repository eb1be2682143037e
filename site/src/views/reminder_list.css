/* The margins let a thumb's worth of it reach to the row's edges. */
.done {
  display: flex;
  flex: none;
  align-items: center;
  align-self: stretch;
  gap: 0.6rem;
  min-height: 3rem;
  margin-block: -0.6rem;
  margin-inline: -0.5rem -1.25rem;
  padding-inline: 0.5rem 1.25rem;
  font-weight: 400;
  cursor: pointer;
}

.done:hover { background: color-mix(in srgb, var(--primary) 5%, transparent); }
.done input { flex: none; margin: 0; }
li:has(.done) .food-icon { display: none; }
li:has(:checked) b { color: var(--muted-foreground); font-weight: 400; text-decoration: line-through; }
