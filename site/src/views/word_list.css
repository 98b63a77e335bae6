.word-list { width: min(60rem, 100vw - 20px); max-width: none }
header { display: flex; justify-content: space-between; align-items: center }

ul { display: grid; grid-template-columns: repeat(auto-fill, minmax(2.7rem, 1fr)); gap: 2px; padding: 0; list-style: none }
li { margin: 0; color: var(--muted-foreground); font: 0.72rem/1.25rem var(--font-letters); text-align: center }
mark { display: block; padding: 0; border-radius: 5px; background: var(--gold); color: var(--ink); font-weight: 700 }
