header { padding-bottom: 0.75rem; border-bottom: 1px solid var(--foreground); }

.log :global(tr) { --row-background: var(--card); break-inside: avoid; }
.row-link { font-weight: 600; color: var(--primary-text); white-space: nowrap; }
.label { display: block; font-weight: 400; overflow-wrap: anywhere; }
.readings { font-size: 0.85em; line-height: 1.35; }
.finding { display: flex; align-items: start; gap: 0.6rem; --swatch-width: 38px; --caveat-size: 0.78rem; }
.finding strong { display: block; font: 600 1.05rem/1.25 var(--font-heading); }

/* On a phone the rows are cards. */
@media print, (width >= 48rem) {
  .log :global(table) { width: 100%; table-layout: fixed; }
  .log :global(:is(th, td)) { height: auto; min-width: 0; padding-block: 0.45rem; vertical-align: top; }
  .log :global(th:nth-child(-n + 2)) { width: 18%; }
  .log :global(th:nth-child(3)) { width: 13%; }
  .log :global(th:last-child) { width: 28%; }
}

@media print {
  .log :global(td) { font-size: 0.8rem; }
  .finding strong { font-size: 0.9rem; }
}
