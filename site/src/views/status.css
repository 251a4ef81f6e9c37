h2 { margin: 0 0 0.2rem; }
p { margin: 0; color: var(--soft); }
