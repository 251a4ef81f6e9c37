.panel { display: flex; flex-direction: column; gap: 0.7rem; }
.panel > :global(button) { min-height: 2.75rem; font-size: 1rem; }
