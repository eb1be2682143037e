.tile {
  display: flex;
  flex-direction: column;
  align-items: stretch;
  justify-content: start;
  gap: 0.25rem;
  width: 100%;
  height: 100%;
  min-height: 7.5rem;
  padding: 0.7rem 0.8rem;
  border-radius: var(--radius);
  background: var(--paper);
  box-shadow: 0 0 0 1px var(--rule);
  text-align: start;
  white-space: normal;
}

.tile:hover { box-shadow: 0 0 0 1px var(--have); }
.tile[aria-pressed="true"] { box-shadow: 0 0 0 2px var(--have), 0 4px 12px #3c2d0a22; }

.name {
  flex: 1;
  font: 600 1.05rem / 1.2 var(--font-heading);
  overflow-wrap: anywhere;
}

.is-off { background: color-mix(in srgb, var(--paper) 40%, transparent); }
.is-off .name { color: var(--muted-foreground); font-weight: 400; font-style: italic; }

.pips { display: flex; gap: 2px; }
.pips i { flex: 1; height: 5px; border-radius: 2px; background: var(--tone); }

small { color: var(--muted-foreground); font-size: 0.75rem; }
