.tell { margin-bottom: 0.4rem; padding-left: 0.75rem; border-left: 3px solid var(--primary); }
.decisive { font-weight: 700; color: var(--primary-text); }
.noted { display: block; font-size: 0.75rem; }

.characters :global(tr) { --row-background: var(--card); }
.characters :global(:is(th, td)) { height: auto; min-width: 0; padding: 0.35rem 0.5rem; white-space: normal; }
.characters :global(tr:has(.decisive)) { --row-background: var(--paper); }

/* This leaves room on the page for the warnings under "Your outcrop". */
@media print {
  .characters :global(:is(th, td)) { padding-block: 0.15rem; }
}
