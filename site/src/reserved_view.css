ul { display: grid; grid-template-columns: repeat(auto-fill, minmax(min(24rem, 100%), 1fr)); gap: 1rem; margin: 0; padding: 0; outline: none; list-style: none }
.hold { display: grid; grid-template-rows: 1fr auto; overflow: hidden; border: 1px solid var(--border); border-radius: var(--radius); background: var(--card) }
.stage { display: grid; padding: 1rem 0.75rem 0.5rem; background: var(--stage) }
.uncut { display: flex; flex-wrap: wrap; justify-content: center; align-content: center; gap: 0.25rem; padding-bottom: 0.5rem }
.uncut :global(.slab-picture) { width: calc(50% - 0.25rem) }

.summary { display: flex; flex-wrap: wrap; align-items: end; gap: 0.5rem 0.25rem; padding: 0.75rem 0.75rem 0.875rem 1rem }
hgroup { flex: 1 1 100%; min-width: 0; overflow-wrap: anywhere }
h2 { margin: 0; font-size: 1.2rem }
hgroup p { margin: 0; color: var(--muted-foreground) }
hgroup .problem { color: var(--destructive) }
.customer { flex: 1; margin: 0; font-weight: 600; overflow-wrap: anywhere }
.cut-jobs > h2 { margin: 1.5rem 0 0.625rem; font-size: 1.5rem }

.unreadable { display: grid; justify-items: start; gap: 0.75rem; margin-top: 1rem; padding: 1.25rem; border: 1px solid var(--destructive); border-radius: var(--radius); background: var(--card) }
.unreadable > p { margin: 0 }
