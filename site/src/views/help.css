.help { display: grid; gap: 0.45rem; }
h2 { margin: 0; outline: none; }
h3 { margin: 0.5rem 0 0; color: var(--gold); }
p, ol { margin: 0; color: var(--soft); }
ol { padding-left: 1.3rem; }
b { color: var(--foreground); }
.help button { margin-top: 0.6rem; }
