ul { container-type: inline-size; display: flex; flex-wrap: wrap; align-items: start; gap: 0.75rem 1rem; margin: 0; padding: 0; list-style: none }

/* --span is in millimeters, so every piece is drawn to one scale if it has room. */
li { display: grid; width: min(100%, var(--span) * max(0.085px, 0.0139cqw)); grid-template-columns: minmax(0, 1fr); gap: 0.25rem; font-size: 0.8125rem; overflow-wrap: anywhere; break-inside: avoid }
.halves { display: flex; outline: 1px solid var(--border); box-shadow: 0 2px 5px rgb(0 0 0 / 0.3) }
.cutout { flex: 1; min-width: 0 }
.turned { transform: scaleX(-1) }
