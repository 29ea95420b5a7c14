section {
  display: grid;
  grid-template-columns: minmax(0, 1fr);
  gap: 0.5rem;
  margin-top: 1rem;
  padding: 0.75rem 1.1rem;
  border: 1px solid var(--rule);
  background: var(--card);
}

header { display: flex; flex-wrap: wrap; align-items: baseline; gap: 0.3rem 1rem; }
h2 { font-size: 1.3rem; }
.setting { flex: 1 1 18rem; }
section :global([role="tablist"]) { flex-wrap: wrap; row-gap: 0; }
section :global([role="tabpanel"]) { margin: 0; padding: 0; }

.sighting {
  padding: 0.45rem 0.75rem;
  border-left: 3px solid var(--warning-mark);
  background: var(--warning-soft);
  font: italic 1.05rem/1.35 var(--font-heading);
}

.answer p:first-child { font: 600 1.15rem/1.5 var(--font-heading); }
