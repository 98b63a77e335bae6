section { display: flex; flex-direction: column; max-height: 100% }

header { display: flex; flex-wrap: wrap; align-items: baseline; gap: 2px 12px; margin-bottom: 6px }
header p { margin: 0; font-size: 0.85rem; color: var(--muted-foreground) }
header .legend { display: flex; gap: 6px; margin-left: auto }
.legend b { padding: 0 6px }
.warning { margin: 0 0 6px; font-size: 0.85rem }

/* The padding is room for the lit beat's outline. */
ol {
  display: grid;
  grid-template-columns: repeat(auto-fit, minmax(28px, 1fr));
  row-gap: 6px;
  margin: -2px;
  padding: 2px;
  overflow: hidden auto;
  scroll-padding: 2px;
  scrollbar-width: thin;
  list-style: none;
  text-align: center;
  user-select: none;
}

.beat { display: grid; grid-template-columns: minmax(0, 1fr); gap: 2px; padding-bottom: 2px; border-radius: 6px; cursor: pointer; contain: layout }
.beat:hover { background: #ffffff14 }
.beat[aria-selected="true"] { background: #ffffff24; box-shadow: 0 0 0 2px #fff6ea; z-index: 1 }

small { font-size: 10px; line-height: 15px; color: var(--muted-foreground) }

/* Each run through a word is one rounded bar, so the three can be seen drifting apart. */
.cell { font: 700 12px/18px var(--font-letters); color: var(--mud); background: color-mix(in oklab, var(--mud) 17%, transparent) }
.first { margin-left: 2px; border-radius: 9px 0 0 9px }
.last { margin-right: 2px; border-radius: 0 9px 9px 0 }
.spelled .cell { color: var(--ink); background: var(--mud) }

b { height: 16px; border-radius: 5px; font-size: 10px; font-weight: 700; line-height: 16px; letter-spacing: -0.3px; white-space: nowrap }
.fresh { color: var(--ink); background: var(--gold) }
.echo { color: var(--gold); box-shadow: inset 0 0 0 1px #ffd76a77 }

.clue { color: var(--mark); box-shadow: inset 0 0 0 1px var(--mark) }
.clue.hit { color: var(--ink); background: var(--mark) }
.beat:has(.clue) { background: color-mix(in oklab, var(--mark) 16%, transparent) }
