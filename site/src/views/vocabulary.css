.entries { max-height: 29rem; margin-top: 4px; --background: var(--card) }
.entries :global(tr) { --row-background: var(--card) }
.entries :global(th) { background: var(--card) }
.entries :global(td) { height: auto; padding-block: 5px }
.entries :global(tr:has(.now)) { --row-background: #4a3a2e }
.word { font: 700 0.9rem var(--font-letters); color: var(--gold); text-decoration: none }

/* With a fixed size, the table isn't laid out again whenever the playheads move. */
.when { width: 9rem; height: 18px; margin-left: auto; padding-inline: 2px; contain: strict }
