figure { margin: 0.5rem 0 0; }
svg { display: block; width: 100%; height: auto; border-bottom: 1px solid var(--foreground); }
text { font-size: 12px; font-weight: 600; text-anchor: middle; fill: var(--foreground); }

.band { transition: opacity 0.35s; cursor: pointer; }
.band:hover { filter: brightness(1.08); }
.faded:hover { opacity: 0.5; }
.faded { opacity: 0.16; }

figcaption {
  display: flex;
  flex-wrap: wrap;
  justify-content: space-between;
  gap: 0.2rem 2rem;
  margin-top: 0.3rem;
  font-size: 0.75rem;
  color: var(--muted-foreground);
}

@media (width < 48rem) {
  text { display: none; }
}
