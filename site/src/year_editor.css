form { max-width: 52rem }
.leap-fields { --gap: .375rem; align-self: end }
.lengths { display: grid; grid-template-columns: repeat(auto-fill, minmax(9.5rem, 1fr)); gap: .5rem }
[role=radiogroup] { display: grid; grid-template-columns: 1fr 1fr; padding: .75rem; border: 1px solid var(--border); border-radius: var(--radius); background: var(--card) }
[role=radiogroup].leap { border-color: var(--gold); background: var(--gold-wash) }
b, time { grid-column: span 2 }
time { margin-bottom: .5rem; color: var(--muted-foreground) }
