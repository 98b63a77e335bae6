section { display: grid; grid-template-columns: minmax(0, 1fr); gap: 8px; outline: none }
section.solved { border-color: var(--gold); box-shadow: 0 0 24px #ffd76a30 }
p, .best { margin: 0; font-size: 0.88rem }

nav { display: flex; align-items: start; gap: 6px }
form { display: flex; flex: 1; align-items: start; gap: 6px; min-width: 0; margin: 0 }
input { flex: 1; width: 0; min-height: 0; height: 1.75rem; font-size: 0.88rem }

.figures { display: grid; grid-template-columns: 1fr auto; align-items: center }
.score { grid-row: span 2; font-size: 1.1rem }
.score b { font: 700 2.8rem/1 var(--font-letters); color: var(--gold) }
.par, .limit { text-align: right }
.par { font-size: 1.1rem; font-weight: 700 }

/* This has room for the longest reason, so the buttons below don't move as the pots change. */
.verdict { min-height: 2lh; font-size: 0.85rem }
.solved .verdict { color: var(--gold); font-weight: 700 }

.standing { display: flex; justify-content: space-between; align-items: baseline }
footer { display: grid; grid-template-columns: 1fr 1fr; gap: 6px }

/* Under the pots, the score has to be near enough to watch while a pot is nudged. */
@media (max-width: 1020px) {
  h2, .figures, .verdict { order: -1 }
  nav { order: 1 }
}
