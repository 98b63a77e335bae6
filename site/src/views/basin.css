.basin {
  display: block;
  width: 100%;
  aspect-ratio: 900 / 330;
  font-family: var(--font-letters);
  font-weight: 700;
  text-anchor: middle;
  user-select: none;
}

.ribbon { fill: none; stroke: var(--gold); stroke-width: 4; filter: drop-shadow(0 0 7px var(--gold)) }

@media (max-width: 700px) {
  .basin { aspect-ratio: 660 / 330 }
}
