ul { container-type: inline-size; display: flex; flex-wrap: wrap; align-items: start; gap: 0.75rem 1rem; margin: 0; padding: 0; list-style: none }

/* A name wraps at its piece's width. Under a narrow piece it gets 8rem, or its longest word. */
li { display: grid; grid-template-columns: fit-content(8rem); gap: 0.25rem; font-size: 0.8125rem; break-inside: avoid }
span { max-width: 100cqw; overflow-wrap: break-word }

/* --span is in millimeters, so every piece is drawn to one scale if it has room. */
.halves { display: flex; width: min(100cqw, var(--span) * max(0.085px, 0.0139cqw)); outline: 1px solid var(--border); box-shadow: 0 2px 5px rgb(0 0 0 / 0.3) }
.cutout { flex: 1; min-width: 0 }
.turned { transform: scaleX(-1) }
