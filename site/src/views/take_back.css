/* The words take up the button's room, so that no other control slides under a double click. */
.take-back { display: flex; align-items: stretch; min-height: 2.15rem; }
@media (pointer: coarse) { .take-back { min-height: 2.75rem; } }

p { align-self: center; margin: 0; color: var(--soft); }
.done { color: var(--gold); }
