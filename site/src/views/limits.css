.limits { display: grid; gap: 0.35rem; padding-top: 0.7rem; border-top: 1px solid var(--hairline); }
.limits > :global(*) { transition: opacity 400ms; }
.limits[inert] > :global(*) { opacity: 0.25; }

header { display: flex; align-items: center; gap: 0.25rem; }
h2 { margin: 0 auto 0 0; font-size: 1.25rem; font-weight: 400; }
p { margin: 0; }
p, .rounds, .key { color: var(--soft); }
.rounds { font-size: 0.8rem; }

.key { display: flex; flex-wrap: wrap; gap: 0.1rem 0.8rem; margin: 0; padding: 0; list-style: none; font-size: 0.75rem; }
.key li { display: flex; align-items: center; gap: 0.3rem; margin: 0; }
.key svg { width: 0.9rem; }
.key .next { width: 1.1rem; height: 0.7rem; border: 1px dashed #cfe6f0; border-radius: 3px; }
