.ruled-heading { flex-wrap: wrap; row-gap: 0; }

.facets, fieldset.across {
  display: grid;
  grid-template-columns: repeat(2, minmax(0, 1fr));
  gap: 1rem 1.25rem;
}

fieldset { display: block; min-width: 0; margin: 0; padding: 0; border: 0; container-type: inline-size; }
fieldset.across, #position-help { grid-column: 1 / -1; }
#facet-position { row-gap: 0; }
#position-help { padding: 0 0.35rem 0.2rem; }

legend {
  display: flex;
  align-items: center;
  justify-content: space-between;
  width: 100%;
  min-height: 1.7rem;
  margin-bottom: 0.2rem;
  padding: 0;
  border-bottom: 1px solid var(--rule);
  font-weight: 700;
}

.remark { font-weight: 400; font-style: italic; color: var(--muted-foreground); }

.option {
  display: flex;
  align-items: center;
  gap: 0.45rem;
  width: 100%;
  min-height: 1.7rem;
  margin: 0;
  padding: 0 0.35rem;
  border-radius: var(--radius);
  font-weight: 400;
  line-height: 1.15;
  cursor: pointer;
}

.option input { flex: none; margin: 0; }
.option:hover { background: var(--secondary); }
.untried, .dead-end { color: var(--muted-foreground); }
.count { margin-left: auto; font-variant-numeric: tabular-nums; font-weight: 600; }
.untried .count, .dead-end .count { font-weight: 400; }

.option:not(.untried):has(:checked) {
  background: color-mix(in srgb, var(--primary) 16%, transparent);
  color: var(--foreground);
}

.suspect { --primary: var(--destructive); }
.suspect .remark { font-weight: 700; color: var(--destructive); }
.ignored .option:not(.untried):has(:checked) .name { text-decoration: line-through; }

@container (width < 12.5rem) {
  .option { flex-wrap: wrap; align-content: center; row-gap: 0; min-height: 2.25rem; }
  .name { flex: 1; }
  .hint { order: 1; width: 100%; padding-left: 1.45rem; }
}

@media (pointer: coarse), (width < 48rem) {
  .option { min-height: 2.5rem; }
}
