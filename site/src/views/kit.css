fieldset { display: flex; flex-flow: row wrap; gap: 0.5rem 1rem; margin: 0; padding: 0; border: 0; }
legend { padding: 0 0 0.5rem; font-weight: 700; }
small { font-weight: 400; color: var(--muted-foreground); }
label { margin: 0; }
