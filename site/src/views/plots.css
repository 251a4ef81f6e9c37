svg { display: block; width: 100%; max-height: 13rem; overflow: visible; }
text { fill: var(--soft); font-size: 11px; font-variant-numeric: tabular-nums; }
.unit { font-style: italic; }
.speed { text-anchor: end; }
.count { text-anchor: middle; }

.rule { stroke: #ffffff12; }
.axis { stroke: #ffffff40; }
.trend { fill: none; stroke: var(--gold); stroke-width: 2; stroke-linejoin: round; }
.range { fill: none; stroke: #cfe6f0; stroke-width: 1.2; }
circle { fill: var(--gold); }
.chosen { stroke: #fff; stroke-width: 4; paint-order: stroke; }

.previous { opacity: 0.4; }
.previous .trend { stroke-dasharray: 4 3; }
