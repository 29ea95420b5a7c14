figure { max-width: 25rem; margin: 0; }
svg { display: block; width: 100%; height: auto; overflow: visible; }
figcaption { margin-top: 0.5rem; font-size: 0.78rem; color: var(--muted-foreground); }

text { font: 11px var(--font-sans); dominant-baseline: middle; fill: var(--muted-foreground); }
.tick { text-anchor: end; }
.contact-label { font-style: italic; }
.name { font: 600 14.5px var(--font-heading); fill: var(--primary-text); }
a { fill: var(--primary-text); }
.subject a { text-decoration: none; pointer-events: none; }
.subject .name { fill: var(--foreground); }

.guide { stroke: var(--muted-foreground); stroke-width: 0.6; }
.enlargement { fill: color-mix(in srgb, var(--foreground) 10%, transparent); }
.edge { fill: none; stroke: var(--hatch-ink); stroke-width: 1.2; }
.gradational { stroke-dasharray: 6 4; }
.unconformity { stroke-width: 2; }
.unseen { stroke: none; }
