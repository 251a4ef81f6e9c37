svg { display: block; width: 100%; max-height: var(--chart-height, 17rem); overflow: visible; }
text { fill: var(--soft); font-size: 11px; font-variant-numeric: tabular-nums; }
.unit { font-style: italic; }
.speed { text-anchor: end; }
.count { text-anchor: middle; }
.tally { fill: #fff; stroke: var(--table); stroke-width: 3; paint-order: stroke; font-size: 9.5px; }

.rule { stroke: #ffffff12; }
.axis { stroke: #ffffff40; }
.reach { fill: #e9c87c1f; }
.frontier { fill: none; stroke: var(--gold); stroke-width: 2; stroke-linejoin: round; }

.choosable { cursor: pointer; }
.cell rect { fill: transparent; }
.choosable:hover rect { fill: #ffffff1a; }
.next rect { stroke: #cfe6f0; stroke-dasharray: 3 3; }

.held { fill: var(--gold); stroke: var(--table); stroke-width: 1.2; }
.missed { stroke: var(--lost); stroke-width: 2; stroke-linecap: round; }
