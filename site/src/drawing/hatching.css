.hatch, .outline { stroke: var(--hatch-ink); stroke-linecap: round; stroke-linejoin: round; }
.hatch { fill: none; stroke-width: 0.9; opacity: 0.8; }
.swatch { flex: none; width: var(--swatch-width, 49px); height: auto; }

.period-key { display: flex; flex-wrap: wrap; gap: 0 0.9rem; margin: 0; padding: 0; list-style: none; }
.period-key li { display: flex; align-items: center; gap: 0.3rem; margin: 0; }
.period-key span { width: 0.9rem; height: 0.6rem; border: 1px solid var(--hatch-ink); }
