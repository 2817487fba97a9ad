.hint { flex: 1 1 12rem; margin: 0; color: var(--muted-foreground) }
.segmented { max-width: 100%; flex-wrap: wrap }

form { display: grid; grid-template-columns: minmax(0, 1fr) auto; flex: 0 1 20rem; gap: 0.25rem 0.5rem; margin: 0 }
.problem { grid-column: 1 / -1; margin: 0; color: var(--destructive); font-size: 0.8125rem }
