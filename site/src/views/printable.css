main { max-width: 70rem; min-height: 100dvh; margin: 0 auto; padding: 0.75rem clamp(0.5rem, 2.5vw, 2rem) 3rem; }
nav { display: flex; justify-content: space-between; margin-bottom: 0.75rem; }

main :global(article) {
  padding: clamp(1rem, 3vw, 2.25rem);
  border: 4px double var(--foreground);
  background: var(--card);
}

main :global(h1) { font-size: clamp(1.7rem, 4vw, 2.6rem); line-height: 1.2; outline: none; }

@media print {
  main { min-height: 0; padding: 0; }
  nav { display: none; }
}
