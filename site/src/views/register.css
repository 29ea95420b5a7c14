.register {
  max-width: 88rem;
  margin: 0 auto;
  padding: 1.25rem clamp(1rem, 2.5vw, 2rem) 3rem;
}

.masthead {
  display: flex;
  flex-wrap: wrap;
  align-items: end;
  justify-content: space-between;
  gap: 0.5rem 2rem;
  padding-bottom: 0.75rem;
  border-bottom: 4px double var(--foreground);
}

h1 { font-size: clamp(1.6rem, 3vw, 2.2rem); line-height: 1.15; }

.lede { margin-left: auto; max-width: 27rem; color: var(--muted-foreground); }

.desk {
  display: grid;
  grid-template-columns: minmax(0, 1.35fr) minmax(0, 1.25fr) minmax(0, 1fr);
  align-items: start;
  gap: 1.5rem 2rem;
  margin-top: 0.75rem;
}

.guide { display: grid; grid-template-columns: minmax(0, 1fr); gap: 1rem; padding-top: 0.6rem; }
.jump-bar { display: none; }

@media (width >= 70rem) {
  .guide, .desk :global(#candidates) { position: sticky; top: 0; }
}

@media (width < 75rem) {
  .lede { order: 1; width: 100%; max-width: none; }
}

@media (48rem <= width < 70rem) {
  .desk { grid-template: auto 1fr / repeat(2, minmax(0, 1fr)); }
  .desk :global(#observations) { grid-row: span 2; }
}

@media (width < 48rem) {
  .register { padding-bottom: 5rem; }
  .desk { grid-template-columns: minmax(0, 1fr); }
  .guide { order: -1; }

  .jump-bar {
    position: fixed;
    inset: auto 0 0;
    display: flex;
    justify-content: space-around;
    padding: 0.35rem 0;
    border-top: 1px solid var(--foreground);
    background: var(--card);
  }
}
