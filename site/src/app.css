.page { max-width: 1360px; margin: 0 auto; padding: 12px 20px 32px }

header { display: flex; flex-wrap: wrap; align-items: center; gap: 4px; margin-bottom: 12px }
hgroup { flex: 1 1 20rem }
h1 { font-size: 1.7rem; line-height: 1.15; color: var(--gold) }
hgroup p { margin: 0; font-size: 0.9rem }
header :global([role="tablist"]) { margin-right: auto; padding-right: 12px; border: 0; box-shadow: none }
header :global([role="tab"]) { font-size: 1.05rem; font-weight: 700 }

.stage { background: var(--card); border: 1px solid var(--border); border-radius: 16px; overflow: hidden }

main :global([role="tabpanel"]) { margin: 0; padding: 0 }

.board { display: grid; grid-template: auto 1fr / minmax(0, 1fr) 21.5rem; gap: 12px; align-items: start }
.cards { display: grid; grid-template-columns: minmax(0, 1fr); grid-row: span 2; gap: 12px }

/* The chart takes what's left of the window, or enough for a row with marks and its warnings. Keep
   this query the same as the one in views/in_sight.stet. */
@media (min-width: 1021px) and (min-height: 620px) {
  .page { padding-bottom: 0 }
  .board { height: calc(100dvh - 5rem); grid-template-rows: max-content minmax(14.5rem, 1fr) }
  .cards { padding-bottom: 12px }
  .board > :global(.prop) { display: block }
}

@media (max-width: 1020px) {
  .page { padding-inline: 10px }
  .board { grid-template: none / minmax(0, 1fr) }
  .cards { display: contents }
  .vocabulary { order: 1 }
}

@media (max-width: 440px) {
  header { column-gap: 0 }
  header :global([role="tablist"]) { gap: 10px; padding-right: 0 }
  header :global([role="tab"]) { font-size: min(0.95rem, 4.1vw) }
  header > :global(button) { padding-inline: 4px }
}
