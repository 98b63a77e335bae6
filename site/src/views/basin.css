.basin {
  display: block;
  width: 100%;
  aspect-ratio: 900 / 330;
  font-family: var(--font-letters);
  font-weight: 700;
  text-anchor: middle;
  user-select: none;

  /* The picture moves all the time, and this keeps the rest of the page from being redrawn with it. */
  contain: strict;
  will-change: transform;
}

.ribbon { fill: none; stroke: var(--gold); stroke-width: 4; filter: drop-shadow(0 0 7px var(--gold)) }

@media (max-width: 700px) {
  .basin { aspect-ratio: 660 / 330 }
}
