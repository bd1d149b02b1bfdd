.home { display: grid; gap: 1.5rem; align-items: start; margin-top: 1.5rem }
.home > .stack { --gap: .75rem }
.month { padding-block: 1rem .25rem; break-inside: avoid }
.month h3 { margin-bottom: .25rem; color: var(--muted-foreground); font-size: .9375rem }
h2 { align-content: center; min-height: 2rem }
.board { display: grid; gap: .75rem }

/* On a small screen the notices scroll sideways, so that they don't push the days out of sight. */
@media screen and (width < 68rem) {
  aside { min-width: 0 }
  .board { grid-auto-flow: column; grid-auto-columns: minmax(min(85%, 20rem), 1fr); overflow-x: auto }
}

@media (width >= 68rem) {
  .home:has(aside) { grid-template-columns: 1fr 20rem }
  aside { order: 1 }
}
