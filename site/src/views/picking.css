/* Once it can be pressed, it comes into view. It can't leave the panel, so it never covers a piece.
   picking.stet lists what else keeps the tray still. */
:global(#check:enabled) { position: sticky; bottom: 0.4rem; }

.slots { display: flex; gap: 0.5rem; }
.slots span { display: grid; place-items: center; width: 2.4rem; height: 2.4rem; border: 1px dashed #ffffff40; border-radius: 50%; color: #ffffff40; transition: 150ms; }
.slots .filled { border: 1px solid var(--gold); background: #e9c87c24; color: var(--gold); }
