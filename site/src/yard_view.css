.rack + .rack { margin-top: 1.5rem }
header { display: flex; flex-wrap: wrap; align-items: baseline; gap: 0 0.75rem; margin-bottom: 0.5rem }
header p { margin: 0; color: var(--muted-foreground) }
h2 { margin: 0; font-size: 1.2rem }

ul { display: grid; grid-template-columns: repeat(6, 1fr); gap: 0.75rem 0.375rem; margin: 0; padding: 0.875rem 0.75rem 0.625rem; border-radius: var(--radius); background: var(--stage); list-style: none }
@media (width < 75rem) { ul { grid-template-columns: repeat(3, 1fr) } }
@media (width < 30rem) { ul { grid-template-columns: repeat(2, 1fr) } }
li { display: grid; align-content: start; min-width: 0; color: var(--on-stage); font-size: 0.75rem; text-align: center }
li button { display: block; width: 100%; margin-bottom: 0.25rem; padding: 0; cursor: zoom-in }
.gone .name { margin-top: 0.25rem }
.passed-over button:not(:hover, :focus-visible) :global(.stone) { opacity: 0.5 }
.verdict { overflow-wrap: anywhere }
.rack[aria-busy="true"] .verdict { opacity: 0.35 }
.fits { color: #86eeb4; font-weight: 600 }
.flawed { color: #ffab9a }

.inspector { width: 58rem; max-width: calc(100vw - 1.5rem) }
.inspector header { flex-wrap: nowrap; align-items: center; justify-content: space-between }
.stage { overflow: hidden; padding: 0.5rem; border-radius: var(--radius); background: var(--stage) }
.stage :global(.slab-picture) { width: min(54rem, 100vw - 6rem, 95dvh) }
dl { display: flex; flex-wrap: wrap; gap: 0.5rem 2rem }
dt { color: var(--muted-foreground); font-size: 0.8125rem }
dd { margin: 0; font-weight: 500 }
