.transport { display: flex; flex-wrap: wrap; align-items: center; gap: 6px 10px; padding: 10px 16px; border-top: 1px solid var(--border) }
.play { width: 7rem; font-weight: 700 }
.overview { flex: 1 }
.counter { min-width: 7.4em; margin: 0; font-variant-numeric: tabular-nums; white-space: nowrap }

label { display: flex; align-items: center; gap: 10px; margin: 0; color: var(--muted-foreground); font-weight: 400 }
label span { min-width: 5.4rem; text-align: right; white-space: nowrap }

@media (max-width: 700px) {
  .transport { padding: 10px; column-gap: 4px }
  .play { width: 6rem }
  .counter { flex: 1 }
  .overview { display: none }
  label { order: 1; flex-basis: 100% }
  input { flex: 1 }
}
