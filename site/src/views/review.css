.found { color: var(--found); }
.lost { color: var(--lost); }
.wrong { color: var(--wrong); }
.time { color: var(--soft); font-variant-numeric: tabular-nums; text-align: right; white-space: nowrap; }

.verdicts { display: flex; flex-wrap: wrap; gap: 0.2rem 1rem; margin: 0; padding: 0; list-style: none; font-weight: 600; }
.verdicts li { display: flex; align-items: center; gap: 0.4rem; margin: 0; }
.verdicts li::before { content: ""; width: 0.95rem; height: 0.95rem; border: 2px solid; border-radius: 50%; }
.verdicts .lost::before { border-style: dashed; }

.transport { display: grid; grid-template-columns: 6.2rem minmax(0, 1fr) 2.7rem; align-items: center; gap: 0.6rem; }
.timeline { position: relative; display: grid; }
.timeline input { width: 100%; margin: 0; accent-color: var(--gold); }

/* The ticks are inset by half of the slider's thumb, so that they line up with its middle. */
.ticks { position: absolute; top: calc(50% - 1rem); right: 8px; left: 8px; pointer-events: none; }
.ticks span { position: absolute; border: 4px solid transparent; border-top: 7px solid var(--lost); translate: -50%; }

.options { display: flex; flex-wrap: wrap; align-items: center; gap: 0.4rem 1rem; color: var(--soft); }
.options label { margin: 0; color: inherit; font-size: inherit; font-weight: 400; }
.follow { display: flex; flex: 1 1 100%; align-items: center; gap: 0.6rem; }
.follow .segmented { display: flex; flex: 1; flex-wrap: nowrap; min-width: 0; }
.follow button { flex: 1; min-width: 0; padding-inline: 0; font-weight: 700; }
.follow [aria-pressed="true"] { background: #fff; color: var(--table); }
@media (pointer: coarse) { .follow button, .options label { min-height: 2.5rem; } }

h3 { margin: 0 0 0.25rem; color: var(--soft); }
.no-encounters { margin: 0; color: var(--soft); }

/* Half of a row shows at the bottom of a long list, as a sign that it scrolls. */
.encounters { max-height: var(--list-height, 6.3rem); margin: 0; padding: 0; overflow-y: auto; list-style: none; scrollbar-width: thin; }
.encounters li { margin: 0; }
.encounters button { display: flex; align-items: center; gap: 0.55rem; width: 100%; min-height: 1.8rem; padding: 0 0.4rem; border-radius: 0.4rem; outline-offset: -2px; }
.encounters button:hover { background: #ffffff12; }
.encounters b { flex: none; width: 1.25rem; border: 1px solid #ffffff80; border-radius: 50%; font-size: 0.7rem; line-height: calc(1.25rem - 2px); text-align: center; }
.encounters [aria-current="true"] { background: #ffffff1f; }
.encounters [aria-current="true"] b { background: #fff; color: var(--table); }
.story { flex: 1; }
.story span { font-weight: 700; }
