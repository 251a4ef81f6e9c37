.stepper { display: flex; flex: 1 1 auto; align-items: center; border: 1px solid var(--hairline); border-radius: var(--radius); }
.stepper output { flex: 1; text-align: center; font-weight: 600; font-variant-numeric: tabular-nums; white-space: nowrap; }
