.practice-chart { max-height: var(--chart-height, 17rem); }
.reach { fill: #e9c87c1f; }

.choosable { cursor: pointer; }
.cell rect { fill: transparent; }
.choosable:hover rect { fill: #ffffff1a; }
.next rect { stroke: #cfe6f0; stroke-dasharray: 3 3; }
.cell .tally { fill: #fff; stroke: var(--table); stroke-width: 3; paint-order: stroke; font-size: 9.5px; }
