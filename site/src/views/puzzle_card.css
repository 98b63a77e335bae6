section { display: grid; gap: 10px; outline: none }
section.solved { border-color: var(--gold); box-shadow: 0 0 24px #ffd76a30 }
h2 { text-transform: capitalize }
p { margin: 0; font-size: 0.88rem }

nav { display: grid; grid-template-columns: repeat(7, 1fr); gap: 6px }
.pip { height: 28px; border-radius: 14px; background: var(--background); font-size: 0.8rem; font-weight: 700; text-align: center }
.pip[aria-current="true"] { box-shadow: 0 0 0 2px #fff6ea }
.medal-hinted { background: #5c492c; color: var(--gold) }
.medal-unaided { background: var(--gold); color: var(--ink) }
.endless { grid-column: span 2 }

footer { display: flex; align-items: center; gap: 6px }
.progress { flex: 1; font-size: 1rem; font-weight: 700 }
.solved .progress { color: var(--gold) }
.ways-back { display: grid; grid-template-columns: 1fr 1fr; gap: 6px }

.marks { display: grid; grid-template-columns: repeat(auto-fill, minmax(5.6rem, 1fr)); gap: 6px; margin: 0; padding: 0; list-style: none }
.mark { display: flex; justify-content: space-between; align-items: baseline; gap: 0; width: 100%; padding: 7px 6px; border: 1px dashed var(--mark); border-radius: 8px; white-space: nowrap }
.mark small { color: var(--mark); font-size: 0.7rem }
.mark b { font: 700 0.95rem var(--font-letters) }
.mark:not(.hit) .matched { color: var(--mud); text-decoration: underline 2px }
.mark.hit { border-style: solid; background: var(--mark) }
.mark.hit :is(small, b) { color: var(--ink) }

/* Under the pots, the marks have to be near enough to watch while a pot is nudged. */
@media (max-width: 1020px) {
  nav { order: 1 }
}
