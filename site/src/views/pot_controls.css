/* The padding lines each control up with its pot in the picture. */
.controls { display: grid; grid-template-columns: repeat(3, minmax(0, 1fr)); padding: 2px 13.3% 6px }
.control { display: grid; grid-template-columns: minmax(0, 1fr); align-content: start; gap: 2px; padding-inline: 8px }
.stepper { display: flex; align-items: center; justify-content: space-between; color: var(--mud); font-size: 0.85rem; white-space: nowrap }

.control :global(.pot-word) {
  width: 100%;
  border-color: var(--mud);
  background-color: var(--background);
  color: var(--mud);
  font: 700 1.05rem var(--font-letters);
  letter-spacing: 0.08em;
  text-align: center;
  text-transform: uppercase;
}

/* The arrow moves over to make room for a long word. Each of its two strokes needs its own position. */
@media (max-width: 1200px) {
  .control :global(select.pot-word) { padding-inline: 0 18px; background-position: right 10.5px center, right 6px center; letter-spacing: -0.02em }
}

@media (max-width: 700px) {
  .controls { padding-inline: 3px }
  .control { padding-inline: 3px }
  .control :global(.pot-word) { padding-inline: 0; font: 700 1rem var(--font-sans); letter-spacing: -0.02em }
  .control :global(select.pot-word) { font-size: min(0.85rem, 3.5vw) }
}
