.page { max-width: 1360px; margin: 0 auto; padding: 12px 20px 32px }

header { display: flex; flex-wrap: wrap; align-items: center; gap: 8px 16px; margin-bottom: 12px }
hgroup { flex: 1 1 20rem }
h1 { font-size: 1.7rem; line-height: 1.15; color: var(--gold) }
hgroup p { margin: 0; font-size: 0.9rem }

.stage { background: var(--card); border: 1px solid var(--border); border-radius: 16px; overflow: hidden }

main { display: grid; grid-template-columns: minmax(0, 1fr) 21.5rem; gap: 12px; align-items: start }
.lane { display: grid; gap: 12px; min-width: 0 }

@media (max-width: 1020px) {
  .page { padding-inline: 10px }
  main { grid-template-columns: minmax(0, 1fr) }
  .lane { display: contents }
}
