.register {
  max-width: 88rem;
  margin: 0 auto;
  padding: 1.25rem clamp(1rem, 2.5vw, 2rem) 3rem;
}

.masthead {
  display: flex;
  flex-wrap: wrap;
  align-items: end;
  justify-content: space-between;
  gap: 0.5rem 2rem;
  padding-bottom: 0.75rem;
  border-bottom: 4px double var(--foreground);
}

h1 { font-size: clamp(1.6rem, 3vw, 2.2rem); line-height: 1.15; }

.lede { margin-left: auto; max-width: 27rem; color: var(--muted-foreground); }

.desk {
  display: grid;
  grid-template-columns: minmax(0, 1.35fr) minmax(0, 1.25fr) minmax(0, 1fr);
  align-items: start;
  gap: 1.5rem 2rem;
  margin-top: 0.75rem;
}

.guide { position: sticky; top: 0; display: grid; gap: 1rem; padding-top: 0.6rem; }
