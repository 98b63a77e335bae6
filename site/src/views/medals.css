/* There's always room for the mark of a hint, so nothing below moves as medals are earned. */
.medals { display: grid; grid-template-columns: repeat(3, minmax(4.6rem, 1fr)); gap: 6px; margin: 0; padding: 0; list-style: none }
li { display: flex; align-items: center; gap: 4px; height: 2rem; margin: 0; font-size: 0.88rem; line-height: 1.1 }
span { font-weight: 700 }
small { display: block; color: var(--muted-foreground); font-size: 0.7rem; font-weight: 400 }
.bronze { color: #d9976a }
.silver { color: #cfd6e4 }
.gold { color: var(--gold) }
