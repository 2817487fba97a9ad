section { display: grid; gap: 0.625rem; outline: none }
header { display: flex; align-items: center; justify-content: space-between }
h2 { margin: 0; font-size: 1.2rem }

ol { display: grid; gap: 0.5rem; margin: 0; padding: 0; list-style: none }
li { display: grid; gap: 0.375rem; padding: 0.375rem 0.625rem 0.625rem; border: 1px solid var(--border); border-radius: var(--radius); background: var(--background) }

.title { display: flex; align-items: center; gap: 0.25rem }
.title input { flex: 1; min-width: 0; padding-inline: 0.375rem; border-color: transparent; background: none; box-shadow: none; font-weight: 600 }
.title input:is(:hover, :placeholder-shown) { border-color: var(--border) }
.letter { display: grid; flex: none; place-items: center; width: 1.5rem; height: 1.5rem; border-radius: 50%; background: var(--tape-dark); color: white; font-size: 0.8rem; font-weight: 600 }
.letter.unused { border: 1px dashed var(--muted-foreground); background: none }

.fields { display: grid; grid-template-columns: 1fr 1fr 1.6fr; gap: 0.375rem }
.fields label { gap: 0.1rem; min-width: 0 }
.fields span { color: var(--muted-foreground); font-size: 0.75rem; font-weight: 400 }
.fields :is(input, select) { width: 100%; min-width: 0; font-variant-numeric: tabular-nums }
.mirror { font-size: 0.8125rem; font-weight: 400 }
.problem { margin: 0; color: var(--destructive); font-size: 0.8125rem }

.saw { display: grid; grid-template-columns: auto 1fr 3.2rem; align-items: center; gap: 0.75rem }
.saw > * { grid-column: auto; min-width: 0 }
.saw output { text-align: end; font-variant-numeric: tabular-nums }
.total { margin: 0; color: var(--muted-foreground) }
.alert { margin: 0 }
