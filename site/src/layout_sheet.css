header { display: grid; grid-template-columns: 1fr auto auto; align-items: center; gap: 0 1rem }
hgroup { display: flex; flex-wrap: wrap; align-items: baseline; gap: 0 0.75rem }
h2 { margin: 0; font-size: 1.5rem }
h3 { margin: 0 0 0.5rem; font-size: 1.1rem }
p { margin: 0 }
.slabs, small, .leftover.none { color: var(--muted-foreground) }
.leftover { color: var(--good); font-weight: 500 }

.stage { margin-top: 0.625rem; padding: 1rem 0.75rem 0.5rem; border-radius: var(--radius); background: var(--stage); print-color-adjust: exact }
.actions { display: flex; flex-wrap: wrap; align-items: center; gap: 0.5rem 1.5rem; margin-top: 0.75rem }
.details { display: grid; grid-template-columns: minmax(0, 1fr); gap: 1.25rem; margin-top: 1rem }

@media screen and (width < 44rem) {
  header { grid-template-columns: 1fr auto }
  .leftover { grid-row: 2; grid-column: 1 / -1 }
  .stage :global(.easel figure) { width: 100% }
}

@media print { header button, .actions :global(:is(button, form)) { display: none } }
