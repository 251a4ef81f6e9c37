@import "stet/look";

@palette { color: #e9c87c; gray: cool }

:root {
  --font-heading: "Didot", "Bodoni 72", "Playfair Display", Georgia, "Liberation Serif", serif;
  --font-size: 0.9375rem;
  --radius: 0.6rem;
  --table: #07161b;
  --wall: #06141a;
  --gold: #e9c87c;
  --soft: #a9c2ca;
  --found: #6fe3a5;
  --lost: #ff7d9c;
  --wrong: #ffb454;
  --hairline: #e9c87c2e;
  background: var(--table);
}

body { margin: 0; background: var(--table); }

/* The tray takes all the height that there is, and everything else goes in a column beside it. */
.game {
  display: grid;
  grid-template: "stage masthead" auto "stage side" minmax(0, 1fr) / minmax(0, 1fr) clamp(21rem, 32vw, 27rem);
  height: 100dvh;
  background: radial-gradient(ellipse 60% 90% at 34% 45%, #14403f, #0c272b 55%, var(--table));
}

.game > #stage { grid-area: stage; }
.masthead, .sidebar { border-left: 1px solid var(--hairline); background: var(--wall); }

h1, h2 { font-family: var(--font-heading); }

/* These are classes, so that the headings inside Stet's own widgets keep their look. */
.heading { font-size: 1.55rem; font-weight: 400; }
.subheading { font-size: 0.72rem; letter-spacing: 0.1em; text-transform: uppercase; }

/* The look's gray buttons are too warm for this table. */
.game, .game dialog { --secondary: #18323b; --accent: #21434e; --popover: #0c2129; }

.masthead { grid-area: masthead; display: flex; align-items: start; gap: 0.25rem; padding: 1.25rem 1.5rem 0.9rem; }
.masthead h1 { margin: 0 auto 0 0; color: var(--gold); font-size: 1.9rem; font-weight: 400; line-height: 1; letter-spacing: 0.14em; text-transform: uppercase; }
.masthead h1 span { display: block; margin-top: 0.25rem; color: #cfe6f0; font-size: 1.1rem; font-style: italic; letter-spacing: 0.04em; text-transform: none; }

.sidebar { grid-area: side; display: grid; grid-template-columns: minmax(0, 1fr); align-content: start; gap: 1rem; padding: 0.25rem 1.5rem 1rem; overflow-y: auto; }

/* A wide window has room for the chart on the other side, where it needn't be scrolled to. If the
   window is too short for the chart to fit below a replay, the tray gives up some of its width. */
@media (min-width: 78rem) and (min-aspect-ratio: 17/10), (min-width: 78rem) and (max-height: 57rem) {
  .game {
    grid-template: "masthead stage panel" auto "limits stage panel" minmax(0, 1fr) / clamp(20rem, 23vw, 27rem) minmax(0, 1fr) clamp(22rem, 24vw, 27rem);
    background: radial-gradient(ellipse 45% 90% at 50% 45%, #14403f, #0c272b 55%, var(--table));
    --chart-height: none;
    --list-height: max(6.3rem, 100dvh - 34rem);
  }

  .sidebar { display: contents; }
  .masthead { border-left: 0; border-right: 1px solid var(--hairline); }
  .masthead h1 { font-size: 1.65rem; }
  .sidebar > section { padding: 1rem 1.5rem; overflow-y: auto; background: var(--wall); }
  .sidebar > #panel { grid-area: panel; justify-content: safe center; border-left: 1px solid var(--hairline); }

  /* If this were centered, choosing a diamond with a shorter list would move the buttons. */
  .sidebar > #panel:has(#follow) { justify-content: start; padding-top: 2rem; }
  .sidebar > #limits { grid-area: limits; align-content: safe center; padding-bottom: 10dvh; border-top: 0; border-right: 1px solid var(--hairline); }
}

@media (max-aspect-ratio: 1), (max-width: 40rem) {
  /* Keeping the tray still. The whole page scrolls here, and a change to the words below the tray
     mustn't bring a scrollbar, shift the page or shorten it. views/picking.stet has the rest. */
  @media not (pointer: coarse) { :root { overflow-y: scroll; } }
  .game:has(.piece) { overflow-anchor: none; }
  .game { min-height: max(100dvh, var(--held-height)); }

  .game {
    grid-template: "masthead" auto "stage" min(100vw, 62svh) "side" auto / minmax(0, 1fr);
    align-content: start;
    height: auto;
    background: radial-gradient(ellipse 110% 32rem at 50% 16rem, #14403f, #0c272b 55%, var(--table));
  }

  .sidebar { box-sizing: border-box; justify-self: center; width: min(100%, 34rem); padding-inline: 1rem; overflow: visible; }
  .game > #stage { margin-bottom: 0.5rem; border-block: 1px solid var(--hairline); }
  .masthead, .sidebar { border: 0; background: none; }
  .masthead { align-items: center; padding: 0.7rem 1rem; }
  .masthead h1 { font-size: 1.25rem; }
  .masthead h1 span { margin-top: 0.1rem; font-size: 0.9rem; }
}
