header { display: flex; justify-content: space-between; align-items: center }
.begun { max-height: 60dvh; --background: var(--popover) }
.begun :global(:is(th, td)) { height: auto; padding-block: 4px; text-align: left }
.link { min-width: 2rem; font-weight: 700; justify-content: start }

@media (max-width: 440px) {
  .begun :global(.medals) { grid-template-columns: repeat(3, minmax(2.9rem, 1fr)); gap: 4px; white-space: nowrap }
  .begun :global(.medals svg) { display: none }
}
