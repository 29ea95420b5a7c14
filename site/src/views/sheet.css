header { display: flex; align-items: center; justify-content: space-between; gap: 1rem; }
.symbol { padding: 0.5rem 0.9rem; border: 1.5px solid; font: 600 1.8rem/1.2 var(--font-heading); }

dl {
  display: grid;
  grid-template-columns: repeat(auto-fit, minmax(8rem, 1fr));
  gap: 0.6rem 1rem;
  margin: 1rem 0 1.5rem;
  padding: 0.7rem 0;
  border-block: 1px solid var(--foreground);
}

dl > div { display: block; }
dd { margin: 0; --caveat-size: 0.8rem; }

/* A warning or a list of reasons is given the width that the other facts can spare, so that the sheet prints on one page. */
@media print, (width >= 52rem) {
  dl:has(:global(.caveat), .danger) { grid-template-columns: repeat(3, minmax(max-content, 1fr)) auto; }
}

.body { display: grid; grid-template-columns: minmax(0, 2fr) minmax(0, 3fr); gap: 1.5rem 2.5rem; }
.account { display: grid; grid-template-columns: minmax(0, 1fr); align-content: start; gap: 1.25rem; }
article :global(h2) { margin-bottom: 0.4rem; font-size: 1.2rem; }
article :global(.prose) { font: 1.05rem/1.45 var(--font-heading); }

@media screen and (width < 52rem) {
  dl > div:has(:global(.caveat)) { grid-column: 1 / -1; }
  .body { grid-template-columns: minmax(0, 1fr); }
}

@media print {
  article :global(.prose) { font-size: 0.9rem; line-height: 1.35; }
}
