h2 { margin: 0 0 0.2rem; }
p { margin: 0; color: var(--soft); }
b, .place { color: var(--gold); font-weight: 600; }
.place, .news { margin-top: 0.4rem; }
.news { color: var(--wrong); }

.offer { display: grid; gap: 0.6rem; }
.offer footer { display: flex; justify-content: end; gap: 0.5rem; margin-top: 0.4rem; }

.up-next { display: grid; gap: 0.5rem; padding-top: 0.7rem; border-top: 1px solid var(--hairline); }
.up-next progress { width: 100%; }

.fresh-result { padding-bottom: 0.7rem; border-bottom: 1px solid var(--hairline); }
