.advice {
  display: grid;
  grid-template-columns: minmax(0, 1fr);
  gap: 0.5rem;
  padding: 1rem 1.1rem 1.1rem;
  border: 1px solid var(--rule);
  border-top: 4px solid var(--primary);
  outline: none;
  background: var(--card);
}

.advice.stuck { border-top-color: var(--destructive); }
.advice :global(h2) { font-size: 1.6rem; line-height: 1.15; }
.promise { font-weight: 600; }
.missed { font-style: italic; color: var(--muted-foreground); }
.identified { display: flex; align-items: center; gap: 0.75rem; --swatch-width: 64px; }
.outcomes { display: grid; gap: 0.3rem; margin-top: 0.25rem; }

.outcome {
  display: grid;
  grid-template-columns: 9rem 1fr auto;
  align-items: center;
  gap: 0.4rem;
  min-height: 2.3rem;
  padding: 0.25rem 0.6rem;
  border: 1px solid var(--rule);
  border-radius: var(--radius);
  text-align: start;
}

.outcome:hover { border-color: var(--primary); background: var(--selected); }
.result { display: flex; flex-wrap: wrap; align-items: center; gap: 0 0.4rem; line-height: 1.2; }
.tiles { display: flex; flex-wrap: wrap; gap: 2px; --swatch-width: 21px; }
.count { font-weight: 600; font-variant-numeric: tabular-nums; }
