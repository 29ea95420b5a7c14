.recheck {
  display: grid;
  grid-template-columns: minmax(0, 1fr);
  gap: 0.4rem;
  margin-top: 0.25rem;
  padding-top: 0.6rem;
  border-top: 1px solid var(--rule);
}

h3 { font-size: 1.15rem; color: var(--destructive); }
ul { display: grid; gap: 0.35rem; margin: 0; padding: 0; list-style: none; }
li { display: flex; align-items: center; gap: 0.6rem; margin: 0; line-height: 1.25; --swatch-width: 38px; }
li > div { display: grid; }
small { color: var(--muted-foreground); }
button { flex: 0 1 auto; width: auto; height: auto; white-space: normal; }
