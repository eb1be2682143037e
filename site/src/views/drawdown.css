.legend {
  display: flex;
  flex-wrap: wrap;
  gap: 0.25rem 1rem;
  margin: 0;
  padding: 0;
  color: var(--muted-foreground);
  font-size: 0.8125rem;
  list-style: none;
}

.legend li { display: flex; align-items: center; gap: 0.35rem; margin: 0; }
.legend i { width: 0.9rem; height: 0.9rem; border-radius: 3px; }

i { display: block; background: color-mix(in srgb, var(--tone) 22%, transparent); }
.taken { background: color-mix(in srgb, var(--tone) 62%, transparent); }

.spoiled {
  background: repeating-linear-gradient(
    135deg,
    color-mix(in srgb, var(--tone) 45%, transparent) 0 2px,
    transparent 2px 6px
  );
}

.lot b { font-weight: 600; }
.lot small { display: block; color: var(--muted-foreground); }

.level {
  position: absolute;
  inset: 0.4rem 0 0;
  display: flex;
  flex-direction: column;
  justify-content: end;
}

.level i { flex: none; min-height: 2px; }

.amount {
  position: absolute;
  inset: 50% auto auto 50%;
  padding: 0 0.45rem;
  border-radius: 1rem;
  background: var(--paper);
  font-size: 0.8rem;
  font-weight: 600;
  white-space: nowrap;
  translate: -50% -50%;
}

.drawdown :global(td) { padding-block: 0.25rem; }
.drawdown :global(td.night) { position: relative; }
.drawdown :global(tr) { --row-background: var(--paper); }
.drawdown :global(.pin-first) { border: 0; border-radius: 0; background: none; }
.drawdown :global(:is(td, th):first-child) { padding-inline-start: 1.25rem; }
.drawdown :global(th:not(:first-child, :last-child)) { text-align: center; }

@media (max-width: 40rem) {
  .drawdown :global(:is(td, th):first-child) { padding-inline: 0.6rem 0.2rem; }
  .amount { padding: 0 0.25rem; font-size: 0.7rem; }
}
