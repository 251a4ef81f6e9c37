.history { width: min(46rem, 100vw - 1.5rem); max-width: none; }
header { display: flex; align-items: center; justify-content: space-between; }
h2 { margin: 0; }
h3 { margin: 0 0 0.4rem; color: var(--gold); }
p { margin: 0.2rem 0 0.6rem; color: var(--soft); }

/* Half of a sixth row shows, as a sign that they scroll. Without an edge, a row that's cut off
   would look like the heading of the result below. */
.sittings { --edge: 1px solid #a9c2ca99; max-height: 16.5rem; border-bottom: var(--edge); }
.sittings :global(tr:has([aria-current="true"])) { --row-background: var(--accent); }

.charts { display: grid; grid-template-columns: repeat(auto-fit, minmax(min(16rem, 100%), 1fr)); gap: 1rem 2rem; margin-top: 1rem; }

/* On a phone each row is a card. Part of a third shows, as a sign that they scroll. */
@media (max-width: 30rem) {
  .sittings { max-height: min(24rem, 60dvh); margin-inline: 0; padding-inline: 0; border: var(--edge); border-radius: var(--radius); }
  .sittings :global(tr:has(.row-link)) { padding-inline: 0.5rem; }
}
