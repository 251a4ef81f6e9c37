.notices, .unreadable { color: var(--wrong); }
.unreadable { margin: 0; }
