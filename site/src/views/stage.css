.stage { position: relative; overflow: clip; container-type: size; }

/* The picture is 560 mm wide, of which the middle 470 always show. */
.picture {
  position: absolute;
  top: 50%;
  left: 50%;
  width: calc(100cqmin * 560 / 470);
  aspect-ratio: 1;
  translate: -50% -50%;
}

#tray { display: block; width: 100%; max-width: none; height: 100%; }

/* These are 54 mm wide, and resting pieces are at least 56 mm apart, so no two overlap. */
.piece {
  position: absolute;
  display: grid;
  place-content: center;
  width: calc(100% * 54 / 560);
  height: calc(100% * 54 / 560);
  min-height: 0;
  padding: 0;
  border-radius: 50%;
  background: none;
  translate: -50% -50%;
  cursor: pointer;
  touch-action: manipulation;
}

@media (hover: hover) { .piece:hover { background: #ffffff1a; } }

/* The letters come a moment late, so that they don't startle the eye just as the tray stops. */
.piece span { color: #06283d; font-size: max(0.7rem, 2.3cqmin); font-weight: 700; animation: appear 600ms 500ms both; }
@keyframes appear { from { opacity: 0; } }
