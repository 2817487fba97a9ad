.hint { flex: 1 1 12rem; margin: 0; color: var(--muted-foreground) }
.segmented { max-width: 100%; flex-wrap: wrap }
