.dab { flex: none; width: 1.4rem; height: 0.7rem; border: 1px solid var(--input); border-radius: 2px; }
.words { font-size: 0.7rem; white-space: nowrap; color: var(--muted-foreground); }
