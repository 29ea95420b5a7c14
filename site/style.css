@import "stet/look";

@palette { color: #1f5668; gray: warm }

:root {
  --radius: 3px;
  --font-heading: "Iowan Old Style", "Palatino Linotype", Palatino, Georgia, "Liberation Serif", serif;
  --paper: light-dark(#f6f2e9, #171613);
  --rule: light-dark(#d5cdbb, #3d3a33);
  --secondary: light-dark(#eee8da, #33302a);
  --hatch-ink: #2b2823;
}

body { background: var(--paper); }

h1, h2, h3, p { margin: 0; }
h1, h2, h3 { font-family: var(--font-heading); font-weight: 600; letter-spacing: 0; }

button.small { border: 1px solid var(--rule); }

.eyebrow {
  font: 600 0.72rem/1.4 var(--font-sans);
  letter-spacing: 0.11em;
  text-transform: uppercase;
  color: var(--muted-foreground);
}

.ruled-heading {
  display: flex;
  align-items: center;
  justify-content: space-between;
  gap: 1rem;
  min-height: 2.5rem;
  margin-bottom: 0.75rem;
  border-bottom: 1.5px solid var(--foreground);
}

.ruled-heading h2 { font-size: 1.3rem; }

@media (width < 48rem) {
  :root { scroll-padding-block: 0.5rem 4rem; }
  .toasts { --toasts-inset: auto 1rem 4rem auto; }
}
