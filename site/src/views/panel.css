.panel { display: flex; flex-direction: column; gap: 0.7rem; }
h2 { margin: 0 0 0.2rem; font-size: 1.55rem; font-weight: 400; }
p { margin: 0; color: var(--soft); }

.panel > :global(.notices), .unreadable { color: var(--wrong); }
.panel > :global(button) { min-height: 2.75rem; font-size: 1rem; }

/* Once it can be pressed, it comes into view. It can't leave the panel, so it never covers a piece. */
.panel > :global(#check:enabled) { position: sticky; bottom: 0.4rem; }

.slots { display: flex; gap: 0.5rem; }
.slots span { display: grid; place-items: center; width: 2.4rem; height: 2.4rem; border: 1px dashed #ffffff40; border-radius: 50%; color: #ffffff40; transition: 150ms; }
.slots .filled { border: 1px solid var(--gold); background: #e9c87c24; color: var(--gold); }
