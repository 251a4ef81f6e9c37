svg { display: block; width: 100%; overflow: visible; }

/* These two also style what a chart draws on its axes. */
svg :global(text) { fill: var(--soft); font-size: 11px; font-variant-numeric: tabular-nums; }
svg :global(.frontier), svg :global(.trend) { fill: none; stroke: var(--gold); stroke-width: 2; stroke-linejoin: round; }

.unit { font-style: italic; }
.speed { text-anchor: end; }
.count { text-anchor: middle; }
.rule { stroke: #ffffff12; }
.axis { stroke: #ffffff40; }

.held { fill: var(--gold); stroke: var(--table); stroke-width: 1.2; }
.missed { stroke: var(--lost); stroke-width: 2; stroke-linecap: round; }
