h2 { margin: 0 0 0.2rem; font-size: 1.55rem; font-weight: 400; }
p { margin: 0; color: var(--soft); }
