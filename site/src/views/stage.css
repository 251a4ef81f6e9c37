.stage { position: relative; overflow: clip; container-type: size; }

/* The picture is 560 mm wide, of which the middle 470 always show. */
.picture {
  position: absolute;
  top: 50%;
  left: 50%;
  width: calc(100cqmin * 560 / 470);
  aspect-ratio: 1;
  translate: -50% -50%;
}

canvas { display: block; width: 100%; max-width: none; height: 100%; }
