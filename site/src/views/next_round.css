.reason { margin: 0 0 -0.2rem; padding-top: 0.7rem; border-top: 1px solid var(--hairline); color: var(--soft); }
.levels { display: flex; flex-wrap: wrap; gap: 0.5rem; }
.others { display: flex; flex-wrap: wrap; gap: 0.5rem; }
.others > :global(button) { flex: 1; }
