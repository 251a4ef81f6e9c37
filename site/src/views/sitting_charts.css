.sitting-chart { max-height: 13rem; }
.range { fill: none; stroke: #cfe6f0; stroke-width: 1.2; }
circle { fill: var(--gold); }
.chosen { stroke: #fff; stroke-width: 4; paint-order: stroke; }

.previous { opacity: 0.4; }
.previous .trend { stroke-dasharray: 4 3; }
