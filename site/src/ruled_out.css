section { margin-top: 1rem }
h2 { margin: 0 0 0.625rem; font-size: 1.2rem }
ul { display: grid; grid-template-columns: repeat(auto-fill, minmax(min(24rem, 100%), 1fr)); gap: 1rem; margin: 0; padding: 0; list-style: none }
li { display: grid; grid-template-columns: 9.5rem 1fr; align-items: center; gap: 1rem }
.stage { padding: 0.5rem; border-radius: var(--radius); background: var(--stage) }
h3 { margin: 0; font-size: 1.05rem }
p { margin: 0; color: var(--muted-foreground) }
