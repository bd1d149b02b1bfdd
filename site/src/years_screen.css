.months { display: grid; grid-template-columns: repeat(auto-fill, minmax(6.25rem, 1fr)); gap: .375rem; margin: 0; padding: 0; list-style: none }
.months li { display: grid; align-content: start; margin: 0; padding: .5rem .625rem; border: 1px solid var(--border); border-radius: var(--radius); font-size: .875rem }
.months .long { background: var(--muted) }
.months .leap { border-color: var(--gold); background: var(--gold-wash) }
.months small { color: var(--muted-foreground) }

@media (width >= 70rem) {
  .months { grid-template-columns: repeat(7, 1fr) }
}
