.home { display: grid; gap: 1.5rem; align-items: start; margin-top: 1.5rem }
.month { padding-block: 1rem .25rem; break-inside: avoid }
.month h3 { margin-bottom: .25rem; color: var(--muted-foreground); font-size: .9375rem }
h2 { align-content: center; min-height: 2rem }

@media (width >= 68rem) {
  .home:has(aside) { grid-template-columns: 1fr 20rem }
  aside { order: 1 }
}
