/* Every word has room for its pot's name, so the buttons below don't move as words are chosen. */
.tray { display: grid; grid-template-columns: repeat(auto-fill, minmax(5.8rem, 1fr)); gap: 4px 6px; margin: 0; padding: 0; list-style: none; cursor: default }
li { height: 1.9rem; margin: 0 }
.with-lengths li { height: 3rem }
b { display: block; font: 700 0.8rem/1rem var(--font-letters); letter-spacing: 0.05em }
small { display: block; font-size: 0.7rem; line-height: 0.9rem }
.length { color: var(--muted-foreground) }
.taken :is(b, small:not(.length)) { color: var(--mud) }
