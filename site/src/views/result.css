.result { display: grid; gap: 0.3rem; }
p, ul, li { margin: 0; }
ul { padding: 0; list-style: none; font-variant-numeric: tabular-nums; }
.overall, span { color: var(--soft); }
.overall b { color: var(--gold); font-size: 1.25rem; }
.better { color: var(--found); }
.worse { color: var(--lost); }
