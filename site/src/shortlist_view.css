.results { display: grid; gap: 0.75rem; transition: opacity 0.15s }
.results[aria-busy="true"] { opacity: 0.45 }
header { display: flex; flex-wrap: wrap; align-items: center; justify-content: space-between; gap: 0.5rem 1rem }
h2 { margin: 0; font-size: 1.5rem }
.alert { margin: 0; overflow-wrap: anywhere }

.legend { display: flex; flex-wrap: wrap; gap: 0.25rem 1.25rem; margin: 0; padding: 0; list-style: none; color: var(--muted-foreground); font-size: 0.8125rem }
.legend li { display: flex; align-items: center; gap: 0.4rem }
.legend li::before { content: ""; width: 1.1rem; height: 0.7rem }
.key-cut::before { border: 2px solid var(--tape) }
.key-remnant::before { border: 2px dashed var(--good) }
.legend .key-flaw::before { height: 3px; border-radius: 2px; background: var(--flaw); rotate: -20deg }

.offers { display: grid; grid-template-columns: repeat(auto-fill, minmax(min(24rem, 100%), 1fr)); gap: 1rem; margin: 0; padding: 0; list-style: none }
.offer { position: relative; display: grid; grid-template-rows: 1fr auto; overflow: hidden; border: 1px solid var(--border); border-radius: var(--radius); background: var(--card) }
.offer:first-child { grid-column: 1 / -1 }
.stage { display: grid; padding: 1rem 0.75rem 0.5rem; background: var(--stage) }

.summary { display: grid; grid-template-columns: 1fr auto; align-items: baseline; gap: 0.1rem 1rem; padding: 0.75rem 1rem 0.875rem }
.summary p { margin: 0 }
h3 { margin: 0; font-size: 1.2rem }
.price { text-align: end; font-weight: 600; font-variant-numeric: tabular-nums }
.slabs, .moved { color: var(--muted-foreground) }
.moved { grid-column: 1 }
.leftover { color: var(--good); font-weight: 500 }
.leftover.none { color: var(--muted-foreground); font-weight: 400 }

/* The button's ::after covers its card, so a click anywhere on that opens it. */
.summary button { position: static; grid-area: 2 / 2 / 4; align-self: end; transform: none; scale: none; translate: none }
.summary button::after { content: ""; position: absolute; inset: 0 }
.offer:hover { border-color: var(--muted-foreground); box-shadow: 0 3px 12px rgb(0 0 0 / 0.14) }
