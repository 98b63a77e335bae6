section { display: grid; gap: 6px }
p { margin: 0 }
.score { font-size: 1.1rem }
.score b { font: 700 2.8rem/1 var(--font-letters); color: var(--gold) }
.standing, .tallies, .friends { font-size: 0.85rem }
.tallies { display: flex; justify-content: space-between; align-items: baseline; color: var(--muted-foreground) }
.buttons { display: flex; flex-wrap: wrap; gap: 6px; margin-top: 4px }
.buttons button { flex: auto; padding-inline: 8px }
