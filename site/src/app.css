.page { max-width: 1360px; margin: 0 auto; padding: 12px 20px 32px }

header { display: flex; flex-wrap: wrap; align-items: center; gap: 4px; margin-bottom: 12px }
hgroup { flex: 1 1 20rem }
h1 { font-size: 1.7rem; line-height: 1.15; color: var(--gold) }
hgroup p { margin: 0; font-size: 0.9rem }
header :global([role="tablist"]) { margin-right: auto; padding-right: 12px; border: 0; box-shadow: none }
header :global([role="tab"]) { font-size: 1.05rem; font-weight: 700 }

.stage { background: var(--card); border: 1px solid var(--border); border-radius: 16px; overflow: hidden }

main :global([role="tabpanel"]) { margin: 0; padding: 0 }

.board { display: grid; grid-template: auto 1fr / minmax(0, 1fr) 21.5rem; gap: 12px; align-items: start }
.cards { display: grid; grid-template-columns: minmax(0, 1fr); grid-row: span 2; gap: 12px }

@media (max-width: 1020px) {
  .page { padding-inline: 10px }
  .board { grid-template: none / minmax(0, 1fr) }
  .cards { display: contents }
  .vocabulary { order: 1 }
}
